#!/bin/sh
# Outside the project, a fenced run can read and list what the user can.
set -e
. "$(dirname "$0")/helpers.sh"
skip_without_veil
bind_by_modes

expect_weight() {
  expect_line out "  $(hash_of "weight $1\n")  total"
}

begin "a wildcard works in the folder above the project"
echo 3 > census-2020.csv
put run.sh "echo weight \$(cat $PWD/census-*.csv || echo 1) > total"
study 0 -o total -- sh run.sh
expect_weight 3

begin "a file can be read through a folder that can only be entered"
mkdir shared
echo 3 > shared/weight
put run.sh "echo weight \$(cat $PWD/shared/weight || echo 1) > total"
chmod 311 .
study 0 -o total -- sh run.sh
expect_weight 3

begin "the root can be listed"
put answers '4 from the survey'
study 0 -o total -- sh -c 'ls / > /dev/null || exit 9; [ -e answers ] || exit 7; cut -c1 answers > total'
expect_report <<'END'
Reproduced 1 output in a fresh folder with 1 of 1 file (18 B of 18 B), after 5 runs.

Needed, with what happened when each was withheld:
  answers (18 B)
    The analysis exited with code 7.
END

begin "whatever the modes above it, all that's around the project looks as it does by hand"
mkdir -p home/ann/survey home/ann/notes home/bob
rmdir survey
ln -s home/ann/survey survey
for file in home/weight home/ann/survey2 home/ann/notes/weight home/bob/weight scratch-pad; do
  printf '#!/bin/sh\necho %s\n' $file > $file
  chmod +x $file
done
ln -s survey/answers home/ann/alias
put answers 4
ln survey/answers home/ann/twin
look="cd '$PWD'
  for folder in home home/ann home/ann/notes home/bob; do
    ls \$folder; ls -l \$folder > /dev/null 2>&1; echo \$?; echo \$folder/*eight \$folder/*/weight
  done
  for file in home/weight home/ann/survey2 home/ann/notes/weight home/bob/weight scratch-pad; do
    cat \$file; ./\$file
  done
  find home/ann -maxdepth 1 -printf '%f %y\n' | sort; cat home/ann/twin
  folder=\$PWD; while [ \$folder ]; do folder=\${folder%/*}; ls -f \$folder/ > /dev/null; echo \$?; done"
for modes in '755 755' '311 755' '755 311' '311 311'; do
  chmod ${modes% *} home
  chmod ${modes#* } home/ann
  bound_by_modes sh -c "$look" > survey/seen 2>&1
  study 0 -o seen -- sh -c "($look) > seen 2>&1"
done

begin "so does a file that another program puts there during the run"
mkdir work
echo 1 > reply
(for _ in $(seq 1200); do
  [ ! -e finished ] || exit 0
  [ ! -e work/request ] || { echo 3 > fresh; mv fresh reply; rm work/request; }
  sleep 0.05
done) &
study 0 -o total --writable work --timeout 60s -- sh -c "
  : > '$PWD/work/request'; while [ -e '$PWD/work/request' ]; do sleep 0.05; done
  echo weight \$(cat '$PWD/reply' || echo 1) > total"
touch finished
wait
expect_weight 3

begin "the project's own line in a listing says nothing of what it holds"
put data/answers 4
study 0 --stdout -- sh -ec "
  [ \"\$(stat -c '%F %h %s %Y' '$PWD/survey')\" = 'directory 1 0 0' ]
  [ \"\$(find '$PWD/survey' -maxdepth 0 -printf '%y %n %s %Ts')\" = 'd 1 0 0' ]"

begin "the other runs' folders can't be listed or read"
study 0 --stdout -- sh -c '
  echo 4
  for top in ../.. "$PWD/../.." /proc/self/cwd/../..; do
    ! ls "$top" && ! ls "$top/reference" && ! cat "$top/reference/$1" || exit
  done' sh "$(hash_of '4\n')"

begin "nor can a place that's been closed, by any way, though it can still be written to"
mkdir -p work/deep
printf '#!/bin/sh\necho 4\n' > work/deep/cache
chmod +x work/deep/cache
ln -s work/deep shortcut
printf '#!%s\n' "$PWD/work/deep/cache" > script
chmod +x script
study 0 --stdout --writable work -- sh -c "
  own=\$PWD; cd '$PWD'
  cat work/deep/cache > /dev/null && exit
  for cache in work/deep/cache shortcut/cache work/deep/../deep/cache; do
    cat \$cache; cat <> \$cache; ./\$cache; ls \${cache%/*}; cat /dev/fd/3 3>> \$cache
    ln \$cache \$own/linked; mv \$cache \$own/moved; cat \$own/linked \$own/moved
  done
  ./script; ls work; (cd work/deep; cat cache; ls)
  echo ran >> work/log && mv work/log work/deep/log && echo ran > \$own/log && mv \$own/log work"
expect_line work/deep/log ran
expect_line work/log ran
