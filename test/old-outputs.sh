#!/bin/sh
# The reference run has to match the results that are already in the project.
set -e
. "$(dirname "$0")/helpers.sh"

expect_line() {
  grep -qxF -- "$2" "$1" || fail "expected the line '$2' in $1"
}

begin "a reference that falls back, since an input was taken for a copy, gives no set"
put answers '4 from the survey'
put config 2
put results/config-used 2
put results/total 8
multiply='mkdir -p results; w=$(cat "$1" 2> /dev/null || echo 1); echo $w > results/config-used
  echo $((w * $(cut -c1 answers))) > results/total'
study 1 -o results/ --save share -- sh -c "$multiply" sh config
[ ! -s out ] && [ ! -e share ] || fail "a set was given"
expect_line err '  results/config-used, line 1: "2\n" became "1\n"'
expect_line err '  results/total, line 1: "8\n" became "4\n"'
[ "$(grep -A1 'name it with --input' err | tail -n 1)" = '  config' ] || fail "the copy isn't named"
expect_text err --stale
study 0 -o results/ --input config -- sh -c "$multiply" sh config
expect_needed answers config

begin "nor does one that falls back since it reads an input by its absolute path"
put answers '4 from the survey'
put config 2
put results/total 8
study 1 -o results/ -- sh -c "$multiply" sh "$PWD/survey/config"
expect_line err '  results/total, line 1: "8\n" became "4\n"'
