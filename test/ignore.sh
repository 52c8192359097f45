#!/bin/sh
# Outputs that --ignore leaves uncompared.
set -e
. "$(dirname "$0")/helpers.sh"

begin "a log may differ in each run, and the old one is neither staged nor matched"
put answers '4 from the survey'
put total.log 'took 3 s'
study 0 -o 'total*' --ignore '*.log' -- sh -c '[ ! -e total.log ] || exit 8; date +%N > total.log
  [ -e answers ] || exit 7; cut -c1 answers > total'
expect_report <<'END'
Reproduced 1 output in a fresh folder with 1 of 2 files (18 B of 27 B), after 5 runs.

Needed, with what happened when each was withheld:
  answers (18 B)
    The analysis exited with code 7.

Left out as old outputs:
  total.log

Not compared. Check that no result is here:
  total.log
END

begin "a file that only the log needs is dropped, and standard output is never ignored"
put answers '4 from the survey'
put verbose yes
study 0 --stdout -o '*.log' --ignore '*' -- sh -c '
  if [ -e verbose ]; then date > run.log; else date > quiet.log; fi; cut -c1 answers; true'
expect_needed answers
expect_section 'Not compared' run.log

begin "copies of an ignored output are left out, old or new"
put answers '4 from the survey'
put old.log 'took 3 s'
put old-copy 'took 3 s'
put new-copy 'took 5 s'
put new.log.bak 'took 9 s'
gzip < survey/new-copy > survey/packed
study 0 --stdout -o '*.log' --ignore '*.log' -- sh -ec '
  [ ! -e old-copy ]; echo took 5 s > new.log; cut -c1 answers'
expect_section 'Left out as copies' 'old-copy new.log.bak new-copy packed'

begin "an ignored output never stops the study, whatever it is, old or new"
put answers '4 from the survey'
mkdir disk
echo 'took 3 s' > disk/run
for making in mkfifo 'ln -s nowhere' 'ln -s ../answers/x' 'ln -s log' 'ln -s ..' 'ln -s /' \
  "ln -s $PWD/disk" "ln -s $PWD/disk/run"
do
  rm -rf survey/results
  mkdir survey/results
  $making survey/results/log
  study 0 -o results/ --ignore log -- sh -ec "
    mkdir -p results; $making results/log; cut -c1 answers > results/total"
  expect_needed answers
  expect_section 'Not compared' results/log
  expect_section 'Old outputs that' ''
done

begin "a file that's ignored under one name is still compared under another"
put answers '4 from the survey'
count='mkdir -p runs/last; ln -s runs/last results; cut -c1 answers > results/total; true'
study 0 --stdout -o results -o runs/ --ignore runs/ -- sh -c "$count"
expect_needed answers
expect_section 'Not compared' runs/last/total
put runs/last/total 3
ln -s runs/last survey/results
study 1 --stdout -o results -o runs/ --ignore runs/ -- sh -c "$count"
expect_line err '  results/total, line 1: "3\n" became "4\n"'

begin "an --ignore pattern has to match an output, and to leave something to compare"
put answers '4 from the survey'
count='[ -e answers ] || exit 7; echo "Generated 2027-01-08, total $(cut -c1 answers)" > total'
study 1 -o total --ignore 'tot*' -- sh -c "$count"
expect_text err '--ignore leaves nothing to compare'
expect_text err "--ignore 'tot*'"
for pattern in '*.lgo' answers stdout; do
  study 1 --stdout -o total --ignore "$pattern" -- sh -c "$count"
  expect_text err "--ignore '$pattern' matches no output"
  [ "$(count_runs)" = 1 ] || fail "it didn't stop after one run"
done
study 1 -o total -o run.log --ignore '*.log' -- sh -c "$count"
expect_text err "--output 'run.log'"
expect_text err "--ignore '*.log'"

begin "a template can't just match in an ignored output"
study 1 --stdout -o run.log --ignore run.log --varies 'took #' -- sh -c 'echo took 3 > run.log'
expect_text err "--varies 'took #'"

begin "no run has to write an ignored output, even one with its own --output"
put answers '4 from the survey'
put logs/run.log 'took 3 s'
: > survey/logs/.gitkeep
for pattern in run.log logs/; do
  study 0 -o total -o $pattern --ignore '*.log' -- sh -c 'cut -c1 answers > total'
  expect_needed answers
  expect_section 'Not compared' ''
done

begin "an analysis that does nothing if its output folder exists is still tried without it"
put answers '4 from the survey'
put results/run.log 'took 3 s'
count='mkdir results || exit 0; cut -c1 answers > results/total'
study 0 -o results/ --ignore '*.log' -- sh -c "$count"
expect_needed answers
put results/total 3
study 0 --stdout -o results/ --stale total --ignore '*.log' -- sh -c "$count"
expect_needed answers

begin "a file that's like an ignored output but for its date is no copy, unless a result is too"
put config 'day 1, weight 7'
put results/run.log 'day 2, weight 7'
count='echo day 3, weight 7 > results/run.log; echo day 3; cut -d, -f2 config'
study 0 --stdout -o results/ --ignore run.log --varies 'day #' -- sh -c "$count"
expect_needed config
put results/used 'day 4, weight 7'
study 1 --stdout -o results/ --ignore run.log --stale used --varies 'day #' -- sh -c "$count"
expect_line err '  config'
