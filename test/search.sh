#!/bin/sh
# Which files are kept, and why.
set -e
. "$(dirname "$0")/helpers.sh"

begin "a quiet fallback is caught, and a needed sensitive file is flagged"
put run.sh '#!/bin/sh
set -e
weight=$(cat weight.txt || echo 1)
count=$(wc -l < private/answers.csv)
echo "total $((weight * count))" > results/total.txt'
chmod +x survey/run.sh
put weight.txt 7
put private/answers.csv Ann,4
put private/phones.csv 555
put notes/todo.txt lunch
put results/total.txt 'total 6'
study 3 -o results/ --stale total.txt -s private/ --save share -- ./run.sh
expect_needed private/answers.csv results/ run.sh weight.txt
expect_text out 'results/total.txt, line 1: "total 7\n" became "total 1\n"'
expect_text out 'private/answers.csv (6 B, SENSITIVE)'
[ "$(paste -sd ' ' share/files.txt)" = 'private/answers.csv run.sh weight.txt' ] || fail "wrong list"
[ "$(find share/files -type f | wc -l)" = 3 ] || fail "other files were saved"
(cd share/files && ./run.sh)
expect_text share/files/results/total.txt 'total 7'

begin "a public stand-in is preferred to a sensitive file, even if it's larger"
put private/rows 'Ann'
put public/rows 'respondent 1'
study 0 --stdout -s private -- sh -c 'if [ -d private ]; then wc -l < private/rows; else wc -l < public/rows; fi'
expect_needed public/rows
expect_section 'Sensitive, and not' private/

begin "sensitive files are withheld first and together, and then the largest"
mkdir logs
put large '4 and a long, long tail'
put names Ann
put phones 5
put small 45678
study 3 --stdout -s names -s phones --writable logs -- sh -c "echo * >> '$PWD/logs/staged'; wc large names phones small"
withheld=$(while read -r staged; do
  for name in large names phones small; do echo "$staged" | grep -q $name || printf %.1s $name; done
  echo
done < logs/staged | grep . | head -n 6 | paste -sd ' ')
[ "$withheld" = 'np n p ls l s' ] || fail "they were withheld in the order $withheld"

begin "a sensitive file isn't kept just because its folder has to exist"
put data/names.sav Ann
study 0 --stdout -s '*.sav' -- sh -c 'cd data'
expect_needed data/

begin "a file's reason is its own absence, and not its folder's"
put data/weight 7
study 0 -o total -- sh -ec 'cd data; echo "total $(cat weight || echo 1)" > total'
expect_needed data/weight
expect_text out 'became "total 1\n"'

begin "a small stand-in is preferred to a large file"
put full '4 and much else'
put extract 4
study 0 --stdout --input extract -- sh -c 'cut -c1 full || cut -c1 extract'
expect_needed extract

begin "an old output is never staged"
put answers 4
put total.txt 'total 4'
study 0 -o total.txt -- sh -ec '[ ! -e total.txt ]; sed "s/^/total /" answers > total.txt'
expect_needed answers

begin "nor is an old output under another name"
put answers 4
put total.txt 'total 3'
put backup/final.txt 'total 3'
study 0 -o total.txt --stale total.txt -- sh -ec '
  [ ! -e backup/final.txt ]; sed "s/^/total /" answers > total.txt'
expect_needed answers
expect_text out "Old outputs that the reference run didn't match"

begin "nor is what an old output's link leads to, or a copy of that"
put answers 4
put store/t 'total 3'
put backup 'total 3'
for target in store/t "$PWD/survey/store/t" ../survey/store/t; do
  ln -sfn "$target" survey/total
  study 0 -o total --stale total -- sh -ec '
    [ ! -e store/t ]; [ ! -e backup ]; sed "s/^/total /" answers > total'
  expect_needed answers
  expect_section 'Old outputs that' total
done

begin "nor is what's in a linked output folder, unless it's named as an input"
put store/count 'stale'
put store/answers 4
ln -s store survey/results
for pattern in results results/ results/count; do
  study 0 -o $pattern --stale $pattern --input answers -- sh -ec '
    [ ! -e store/count ]; rm -f results; mkdir results; wc store/answers > results/count'
  expect_needed store/answers
done

begin "a saved result can't stand in for the data"
put answers '4 and a long tail'
put backup/final.txt 4
study 0 -o total.txt -- sh -c 'cut -c1 answers > total.txt || cp backup/final.txt total.txt'
expect_needed answers

begin "nor can a gzipped one, under any name"
put answers '4 and a long tail'
echo 4 | gzip > survey/saved
study 0 -o total -- sh -c 'cut -c1 answers > total || gzip -d < saved > total'
expect_needed answers

begin "nor can the unpacked copy of a gzipped result"
put answers '4 and a long tail'
put saved 4
study 0 -o total.gz -- sh -c '{ cut -c1 answers || cat saved; } | gzip -n > total.gz'
expect_needed answers

begin "the unpacked copy of a gzipped sensitive file is flagged"
put work/rows 'Ann 555'
gzip < survey/work/rows > survey/names.gz
study 3 --stdout -s names.gz -- wc work/rows

begin "a sensitive file's copy that's gzipped in parts is flagged"
put private/rows "$(seq 100)"
(seq 50 | gzip; seq 51 100 | gzip) > survey/export.gz
study 3 --stdout -s private/ -- sh -c 'zcat export.gz | wc -l'
expect_section SENSITIVE export.gz

begin "an old result that's gzipped in parts can't stand in for the data"
put answers "$(seq 1000)"
put total "$(seq 981 1000)"
(seq 981 990 | gzip; seq 991 1000 | gzip) > survey/last.gz
study 0 -o total -- sh -c 'if [ -e answers ]; then tail -20 answers; else zcat last.gz; fi > total'
expect_needed answers
expect_section 'Left out as copies' last.gz

begin "a compressed old output is never staged, even if it's out of date"
put answers 4
put total 3
echo 3 | gzip > survey/saved
echo 2 | gzip > survey/total.gz
put total.xz 'whatever xz makes'
study 0 -o total --stale total -- sh -ec '[ "$(ls)" = answers ]; wc answers > total'
expect_needed answers

begin "an archive of the output folder can't stand in for the data"
seq 1000 > survey/answers
put results/count 1000
tar -C survey -czf survey/results.tar.gz results
study 0 -o results/ -- sh -c 'mkdir -p results; wc -l < answers > results/count || tar -xf results.tar.gz'
expect_needed answers

begin "a gzipped input is staged, unless it holds an output and isn't named"
seq 9 | gzip > survey/rows.gz
study 0 -o total -- sh -ec 'gzip -d < rows.gz > rows; wc rows > total'
expect_needed rows.gz
study 1 -o rows -- gzip -d rows.gz
expect_text err 'name it with --input'
study 0 -o rows --input rows.gz -- gzip -d rows.gz
expect_needed rows.gz

begin "a copy that only matches the fresh outputs is staged in the first run alone"
put answers 4
put backup '1 answers'
mkdir logs
study 0 --stdout --writable logs -- sh -c "ls >> '$PWD/logs/staged'; wc -l answers"
[ "$(grep -c backup logs/staged)" = 1 ] || fail "it was staged again"
study 1 --stdout -- cat backup
expect_text err "a second run didn't reproduce the reference"

begin "an input that's copied to an output has to be named"
put logo.svg '<svg/>'
study 1 -o site.svg -- cp logo.svg site.svg
expect_text err 'name it with --input'
study 0 -o site.svg --input logo.svg -- cp logo.svg site.svg
expect_needed logo.svg

begin "an analysis may insist on making its output folder"
put answers 4
put results/count 2
study 0 -o results --stale count -- sh -c 'mkdir results && wc -l answers > results/count'
expect_needed answers

begin "an analysis may edit and remove its inputs"
put answers 4
study 0 --stdout -- sh -c 'echo 5 >> answers; cat answers; rm answers'
expect_needed answers

begin "a link is kept with its target, and one that leads outside is pointed out"
put waves/2026 4
ln -s waves/2026 survey/latest
echo 5 > census
ln -s "$PWD/census" survey/census
ln -s loop survey/loop
mkfifo survey/pipe
study 0 --stdout -- cat latest census
expect_needed census latest waves/2026
expect_section 'Links that' census

begin "a run that hangs is stopped, with all that it started"
put ready ''
study 0 --stdout --timeout 4s -- sh -c '[ -e ready ] || { setsid sleep 60 & echo "sleeper $!" >&2; wait; }'
expect_text out 'still running after 4s'
! kill -0 "$(sed -n 's/.*sleeper //p' out)" 2> /dev/null || fail "a process was left running"

begin "results that depend on the folder's path don't count as reproduced"
study 1 --stdout -- pwd
expect_text err "a second run didn't reproduce the reference"

begin "nor do results that depend on just the folder's name"
study 1 --stdout -- sh -c 'basename "$PWD"'
expect_text err "a second run didn't reproduce the reference"

begin "no folder that an analysis finds beside its own is there in the next run"
mkdir logs
study 0 --stdout --writable logs -- sh -c "ls -d ../*/ >> '$PWD/logs/seen'"
[ -s logs/seen ] && [ -z "$(sort logs/seen | uniq -d)" ] || fail "it could rely on $(sort -u logs/seen)"

begin "an analysis that fails gives no list"
study 1 --stdout -- sh -c 'echo no package named survey >&2; exit 4'
expect_text err 'no package named survey'
study 1 --stdout -- no-such-program
expect_text err "couldn't be started"

begin "nothing is staged inside the project"
TMPDIR=$PWD/survey
study 2 --stdout -- true

begin "a signal stops the analysis, and the staged files are removed"
put names Ann
"$PROGRAM" survey --stdout -- sh -c 'touch started; sleep 60' > out 2> err &
until [ -n "$(find scratch -name started)" ]; do
  kill -0 $! || fail "the tool ended early"
  sleep 0.05
done
kill $!
code=0
wait $! 2> /dev/null || code=$?
[ "$code" = 143 ] && [ -z "$(ls -A scratch)" ] || fail "it ended with $code, or left files behind"
