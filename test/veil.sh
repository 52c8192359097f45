#!/bin/sh
# For a fenced run, the original project isn't there.
set -e
. "$(dirname "$0")/helpers.sh"
skip_without_veil

# expect_unmatched SCRIPT runs it by hand to make an up-to-date total, which a study mustn't match.
expect_unmatched() {
  put run.sh "$1"
  (cd survey && sh run.sh)
  study 1 -o total -- sh run.sh
  expect_text err "the reference run didn't match these old outputs"
}

begin "a withheld link can't be followed by its absolute path"
mkdir vault
echo 4 > vault/answers
ln -s ../vault survey/raw
expect_unmatched "echo total \$(cat $PWD/survey/raw/answers) > total"

begin "a withheld file can't be read because it has a hard link beside the project"
put answers 4
ln survey/answers answers
expect_unmatched "echo total \$(cat $PWD/survey/answers) > total"

begin "a withheld file can't be found"
put WEIGHTED yes
expect_unmatched "if [ -e $PWD/survey/WEIGHTED ]; then echo 12; else echo 4; fi > total"
