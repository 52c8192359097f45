#!/bin/sh
# An old output is never staged, under any name.
set -e
. "$(dirname "$0")/helpers.sh"

begin "an old output is never staged"
put answers 4
put total.txt 'total 4'
study 0 -o total.txt -- sh -ec '[ ! -e total.txt ]; sed "s/^/total /" answers > total.txt'
expect_needed answers

begin "nor is an old output under another name"
put answers 4
put total.txt 'total 3'
put backup/final.txt 'total 3'
study 0 -o total.txt --stale total.txt -- sh -ec '
  [ ! -e backup/final.txt ]; sed "s/^/total /" answers > total.txt'
expect_needed answers
expect_text out "Old outputs that the reference run didn't match"

begin "nor is what an old output's link leads to, or a copy of that"
put answers 4
put store/t 'total 3'
put backup 'total 3'
for target in store/t "$PWD/survey/store/t" ../survey/store/t; do
  ln -sfn "$target" survey/total
  study 0 -o total --stale total -- sh -ec '
    [ ! -e store/t ]; [ ! -e backup ]; sed "s/^/total /" answers > total'
  expect_needed answers
  expect_section 'Old outputs that' total
done

begin "nor is what's in a linked output folder, unless it's named as an input"
put store/count 'stale'
put store/answers 4
ln -s store survey/results
for pattern in results results/ results/count; do
  study 0 -o $pattern --stale $pattern --input answers -- sh -ec '
    [ ! -e store/count ]; rm -f results; mkdir results; wc store/answers > results/count'
  expect_needed store/answers
done

begin "a saved result can't stand in for the data"
put answers '4 and a long tail'
put backup/final.txt 4
study 0 -o total.txt -- sh -c 'cut -c1 answers > total.txt || cp backup/final.txt total.txt'
expect_needed answers

begin "nor can a gzipped one, under any name"
put answers '4 and a long tail'
echo 4 | gzip > survey/saved
study 0 -o total -- sh -c 'cut -c1 answers > total || gzip -d < saved > total'
expect_needed answers

begin "nor can the unpacked copy of a gzipped result"
put answers '4 and a long tail'
put saved 4
study 0 -o total.gz -- sh -c '{ cut -c1 answers || cat saved; } | gzip -n > total.gz'
expect_needed answers

begin "an old output that's gzipped in parts can't stand in for the data"
put answers "$(seq 1000)"
put total "$(seq 981 1000)"
(seq 981 990 | gzip; seq 991 1000 | gzip) > survey/last.gz
study 0 -o total -- sh -c 'if [ -e answers ]; then tail -20 answers; else zcat last.gz; fi > total'
expect_needed answers
expect_section 'Left out as copies' last.gz

begin "a compressed old output is never staged, even if it's out of date"
put answers 4
put total 3
echo 3 | gzip > survey/saved
echo 2 | gzip > survey/total.gz
put total.xz 'whatever xz makes'
study 0 -o total --stale total -- sh -ec '[ "$(ls)" = answers ]; wc answers > total'
expect_needed answers

begin "an archive of the output folder can't stand in for the data"
seq 1000 > survey/answers
put results/count 1000
tar -C survey -czf survey/results.tar.gz results
study 0 -o results/ -- sh -c 'mkdir -p results; wc -l < answers > results/count || tar -xf results.tar.gz'
expect_needed answers

begin "a link to an old output outside the project can't stand in for the data"
put answers '4 and a long tail'
echo 4 > stored
ln -s "$PWD/stored" survey/total
ln -s "$PWD/stored" survey/previous
study 0 -o total -- sh -c '{ cut -c1 answers || cat previous; } > total'
expect_needed answers

begin "a gzipped input is staged, unless it holds an output and isn't named"
seq 9 | gzip > survey/rows.gz
study 0 -o total -- sh -ec 'gzip -d < rows.gz > rows; wc rows > total'
expect_needed rows.gz
study 1 -o rows -- gzip -d rows.gz
expect_text err 'name it with --input'
study 0 -o rows --input rows.gz -- gzip -d rows.gz
expect_needed rows.gz

begin "a copy that only matches the fresh outputs is staged in the first run alone"
put answers 4
put backup '1 answers'
mkdir logs
study 0 --stdout --writable logs -- sh -c "ls >> '$PWD/logs/staged'; wc -l answers"
[ "$(grep -c backup logs/staged)" = 1 ] || fail "it was staged again"
study 1 --stdout -- cat backup
expect_text err "a second run didn't reproduce the reference"

begin "an input that's copied to an output has to be named"
put logo.svg '<svg/>'
study 1 -o site.svg -- cp logo.svg site.svg
expect_text err 'name it with --input'
study 0 -o site.svg --input logo.svg -- cp logo.svg site.svg
expect_needed logo.svg

begin "an input that's named is staged, though an old output has its bytes"
put logo.svg '<svg/>'
put site.svg '<svg/>'
study 0 -o site.svg --input logo.svg -- sh -c '[ -e logo.svg ] || exit 7; cp logo.svg site.svg'
expect_report site.svg '<svg/>\n' <<'END'
Reproduced 1 output in a fresh folder with 1 of 2 files (7 B of 14 B), after 5 runs.

Needed, with what happened when each was withheld:
  logo.svg (7 B)
    The analysis exited with code 7.

Left out as old outputs:
  site.svg
END

begin "an old output's backup is left out by its name, and is listed as a copy"
put answers '4 from the survey'
put total 4
put total.bak 3
study 0 -o total -- sh -c '
  [ ! -e total.bak ] || exit 8; [ -e answers ] || exit 7; cut -c1 answers > total'
expect_report <<'END'
Reproduced 1 output in a fresh folder with 1 of 3 files (18 B of 22 B), after 5 runs.

Needed, with what happened when each was withheld:
  answers (18 B)
    The analysis exited with code 7.

Left out as old outputs:
  total

Left out as copies of outputs. If one is an input, name it with --input:
  total.bak
END
