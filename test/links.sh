#!/bin/sh
# Links in the project, and among the outputs.
set -e
. "$(dirname "$0")/helpers.sh"

begin "a link is needed with its target, and one that leads outside is pointed out"
put waves/2026 4
ln -s waves/2026 survey/latest
echo 5 > census
ln -s "$PWD/census" survey/census
ln -s loop survey/loop
mkfifo survey/pipe
study 0 --stdout -- cat latest census
expect_needed census latest waves/2026
expect_section 'Links that' census

begin "an absolute link to a file of the project leads to its staged copy"
put private/weight 7
ln -s "$PWD/survey/private/weight" survey/weight
weigh='echo "weight $(cat weight || echo 1)"'
for option in --unfenced --save=share; do
  study 3 --stdout -s private $option -- sh -c "chmod 600 weight; $weigh"
  expect_needed private/weight weight
  expect_section 'Links that were given' weight
done
rm -r survey
[ "$(cd share/files && sh -c "$weigh")" = 'weight 7' ] || fail "the saved files don't reproduce"

begin "a relative link out of the project still leads there"
echo 7 > census
ln -s ../census survey/weight
study 0 --stdout -- sh -c "$weigh"
expect_needed weight
expect_only_progress

begin "one that goes out by way of the original works without it"
mkdir vault
echo 7 > vault/weight
ln -s ../vault survey/raw
ln -s "$PWD/survey/raw/weight" survey/weight
study 0 --stdout --save share -- sh -c "$weigh"
expect_needed weight
expect_section 'Links that were given' weight
rm -r survey
[ "$(cd share/files && sh -c "$weigh")" = 'weight 7' ] || fail "the saved files don't reproduce"

begin "however a link is spelled, its copy leads where it does, but never into the original"
put data/deep/weight 7
echo 5 > census
ln -s survey shortcut
ln -s .. survey/up
ln -s data/deep survey/down
names='. .. survey shortcut census up down data weight missing'
number=0
for start in '' ../ "$PWD/" "$PWD/survey/" up/; do
  for first in $names; do
    for second in $names; do
      number=$((number + 1))
      ln -s "$start$first/$second" "survey/link-$number"
    done
  done
done
cp -P survey/link-* survey/data
destinations='realpath -m --relative-base=. link-* data/link-*'
mkdir logs
study 1 --stdout --writable logs -- sh -c "$destinations > '$PWD/logs/staged'; false"
(cd survey && sh -c "$destinations") | diff - logs/staged > out || fail "some lead elsewhere"

begin "results in a linked folder are compared"
put answers 4
study 0 -o results/ -- sh -c '
  mkdir results build; wc answers > build/count; ln -s ../build results/tables; echo ok > results/log'
expect_needed answers

begin "an output that can't be compared stops the study, even if others can be"
put answers 4
study 1 -o results/ -- sh -c '
  mkdir results; wc answers > $TMPDIR/count; ln -s $TMPDIR/count results; echo ok > results/log'
expect_line err '  results/count'

begin "wherever an analysis puts a result, its data is needed or there's no list"
put answers 4
for placing in \
  'cp -r build/new results/new' \
  'ln -s ../build/new results/new' \
  'ln -s "$PWD/build/new" results/new' \
  'ln -s build/new hop; ln -s ../hop results/new' \
  'mv build/new/count .; ln -s .. results/new' \
  'mv build/new "$TMPDIR"; ln -s "$TMPDIR/new" results/new' \
  'mv results/log build; rmdir results; ln -s build results' \
  'mv results hop; ln -s hop results; ln -s ../build/new hop/new' \
  'mkdir results/new; ln build/new/count results/new' \
  'mkdir results/new; ln -s ../../build/new/count results/new' \
  'mkdir results/new; mv build/new/count "$TMPDIR"; ln -s "$TMPDIR/count" results/new'
do
  for pattern in results results/ 'results/**' 'results/*/'; do
    code=0
    "$PROGRAM" survey -o "$pattern" --input answers -- sh -ec "
      mkdir -p results/log build/new; echo ok > results/log/count
      wc answers > build/new/count || true; $placing" > out 2> err || code=$?
    case $placing in
      *TMPDIR* | *'-s .. '* | *'mv results hop'*) expected='1 results/new' ;;
      *) expected='0 answers' ;;
    esac
    named=$(cat out err | grep -Eo -m1 '^  (answers|results/new)' || true)
    [ "$code${named# }" = "$expected" ] || fail "-o $pattern, after $placing"
  done
done

begin "data that's stored outside is known by each of its names, whichever one is given"
mkdir -p disk/folder
echo Ann > disk/folder/rows
echo Bob > disk/other
ln -s "$PWD/disk/folder/rows" survey/absolute
ln -s ../disk/folder/rows survey/relative
ln -s "$PWD/disk/folder" survey/folder
ln -s "$PWD/disk/other" survey/other
put copy Ann
for given in absolute relative folder folder/ copy; do
  study 0 -o $given --stale $given -- sh -ec "
    for name in absolute relative copy ${given%/}; do [ ! -e \$name ]; done
    mkdir ${given%/}; wc other > ${given%/}/count"
  expect_needed other
  study 3 --stdout -s ${given%/} -- wc absolute copy other relative
  expect_section SENSITIVE 'absolute copy relative'
done
