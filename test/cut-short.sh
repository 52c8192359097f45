#!/bin/sh
# A run that had to be cut short, for a job, a time limit or a signal, never counts as reproducing.
set -e
. "$(dirname "$0")/helpers.sh"

expect_advice() {
  [ ! -s out ] || fail "a set was given"
  expect_line err '  The analysis left a background job running.'
  expect_text err 'wait for its background jobs, and stop its servers'
}

begin "a reference run whose job has to be killed stops the study"
put answers '4 from the survey'
put b '5 more'
study 1 -o results/ -- sh -c '
  mkdir -p results; cut -c1 answers > results/a; (sleep 60; cut -c1 b > results/b) &'
expect_advice

begin "however the job is started, it's noticed, and it's killed"
for job in 'sleep 60 &' 'sleep 60 > /dev/null 2>&1 &' 'trap "" TERM HUP; setsid sleep 60 >&- 2>&- &'; do
  study 1 --stdout --unfenced -- sh -c "$job"' echo "sleeper $!" >&2'
  expect_advice
  ! kill -0 "$(sed -n 's/.*sleeper //p' err)" 2> /dev/null || fail "it was left running"
done

begin "whichever reference run leaves it, the study stops there"
put answers '4 from the survey'
mkdir survey/results
count='cut -c1 answers > results/a'
study 1 -o results/ -- sh -c "mkdir results || { sleep 60 & }; $count"
expect_advice
study 1 -o results/ -- sh -c "mkdir results || exit; $count; sleep 60 &"
expect_advice
for backup in 'no copy' 4; do
  put backup "$backup"
  study 1 -o results/ -- sh -c "$count"'; case $PWD in *-2) sleep 60 & esac'
  expect_advice
done

begin "a file is needed if a run without it leaves a job, even though the outputs match"
put answers '4 from the survey'
study 0 -o total -- sh -c '
  if [ -e answers ]; then cut -c1 answers > total; else echo 4 > total; sleep 60 & fi'
expect_report <<'END'
Reproduced 1 output in a fresh folder with 1 of 1 file (18 B of 18 B), after 5 runs.

Needed, with what happened when each was withheld:
  answers (18 B)
    The analysis left a background job running.
END

begin "a job that ends in time has its result compared"
put answers '4 from the survey'
put total 4
study 0 -o total -- sh -c '[ -e answers ] || exit 7; (sleep 0.3; cut -c1 answers > total) &'
expect_needed answers
expect_text out 'with 1 of 2 files (18 B of 20 B), after 5 runs.'
expect_text out 'The analysis exited with code 7.'
study 0 --stdout -- sh -c '(sleep 0.5; cut -c1 answers) &'
expect_needed answers

begin "a run that fails in another way keeps that as its evidence"
study 1 --stdout -- sh -c 'sleep 60 & exit 7'
expect_text err 'The analysis exited with code 7.'
! grep -q background err || fail "the job is blamed"

begin "nor does a run count if its time limit comes while its job is waited for"
study 1 --stdout --timeout 1s -- sh -c 'sleep 60 > /dev/null 2>&1 &'
expect_text err 'still running after 1s'

begin "a run that hangs is stopped, with all that it started"
put ready ''
study 0 --stdout --timeout 4s -- sh -c '[ -e ready ] || { setsid sleep 60 & echo "sleeper $!" >&2; wait; }'
expect_text out 'still running after 4s'
! kill -0 "$(sed -n 's/.*sleeper //p' out)" 2> /dev/null || fail "a process was left running"

begin "a signal stops the analysis, and the staged files are removed"
put names Ann
"$PROGRAM" survey --stdout -- sh -c 'touch started; sleep 60' > out 2> err &
until [ -n "$(find scratch -name started)" ]; do
  kill -0 $! || fail "the tool ended early"
  sleep 0.05
done
kill $!
code=0
wait $! 2> /dev/null || code=$?
[ "$code" = 143 ] && [ -z "$(ls -A scratch)" ] || fail "it ended with $code, or left files behind"
