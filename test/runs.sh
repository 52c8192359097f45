#!/bin/sh
# What an analysis has to do, and what it may do, in the folder of each run.
set -e
. "$(dirname "$0")/helpers.sh"

begin "an analysis that fails gives no list"
study 1 --stdout -- sh -c 'echo no package named survey >&2; exit 4'
expect_text err 'no package named survey'
study 1 --stdout -- no-such-program
expect_text err "couldn't be started"

begin "results that depend on the folder's path don't count as reproduced"
study 1 --stdout -- pwd
expect_text err "a second run didn't reproduce the reference"

begin "nor do results that depend on just the folder's name"
study 1 --stdout -- sh -c 'basename "$PWD"'
expect_text err "a second run didn't reproduce the reference"

begin "nor does an output file that holds the folder's path"
put answers '4 from the survey'
study 1 -o total -- sh -c 'pwd > total'
[ ! -s out ] || fail "a set was given"
expect_text err "a second run didn't reproduce the reference"

begin "no folder that an analysis finds beside its own is there in the next run"
mkdir logs
study 0 --stdout --writable logs -- sh -c "ls -d ../*/ >> '$PWD/logs/seen'"
[ -s logs/seen ] && [ -z "$(sort logs/seen | uniq -d)" ] || fail "it could rely on $(sort -u logs/seen)"

begin "an analysis may insist on making its output folder"
put answers 4
put results/count 2
study 0 -o results --stale count -- sh -c 'mkdir results && wc -l answers > results/count'
expect_needed answers

begin "an analysis may edit and remove its inputs"
put answers 4
study 0 --stdout -- sh -c 'echo 5 >> answers; cat answers; rm answers'
expect_needed answers

begin "nothing is staged inside the project"
TMPDIR=$PWD/survey
study 2 --stdout -- true
