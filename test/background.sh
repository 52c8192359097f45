#!/bin/sh
# A run that had to be cut short never counts as reproducing.
set -e
. "$(dirname "$0")/helpers.sh"

expect_advice() {
  [ ! -s out ] || fail "a set was given"
  grep -qx '  The analysis left a background job running.' err || fail "the job isn't blamed"
  expect_text err 'wait for its background jobs, and stop its servers'
}

begin "a reference run whose job has to be killed stops the study"
put answers '4 from the survey'
put b '5 more'
study 1 -o results/ -- sh -c '
  mkdir -p results; cut -c1 answers > results/a; (sleep 60; cut -c1 b > results/b) &'
expect_advice
