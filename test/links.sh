#!/bin/sh
# Links in the project, and among the outputs.
set -e
. "$(dirname "$0")/helpers.sh"

begin "an absolute link to a file of the project leads to its staged copy"
put private/weight 7
ln -s "$PWD/survey/private/weight" survey/weight
weigh='echo "weight $(cat weight || echo 1)"'
for option in --unfenced --save=share; do
  study 3 --stdout -s private $option -- sh -c "chmod 600 weight; $weigh"
  expect_needed private/weight weight
done
rm -r survey
[ "$(cd share/files && sh -c "$weigh")" = 'weight 7' ] || fail "the saved files don't reproduce"

begin "a relative link out of the project still leads there"
echo 7 > census
ln -s ../census survey/weight
study 0 --stdout -- sh -c "$weigh"
expect_needed weight
! grep -v '^run ' err || fail "more than progress was printed"
