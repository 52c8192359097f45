#!/bin/sh
# What one run leaves outside its folder mustn't stand in for a file that's withheld from the next.
set -e
. "$(dirname "$0")/helpers.sh"

# Every study watches /dev/shm, so the other scripts would notice these cases.
flock --exclusive 9

memory=$(mktemp -d /dev/shm/only-needed-test.XXXXXX)
trap 'rm -rf "$memory"' EXIT
build peek

# expect_refusal FILE ARGUMENTS expects the study to stop, and to name that leftover.
expect_refusal() {
  leftover=$1
  shift
  study 1 "$@"
  expect_text err 'an earlier run may have left'
  expect_line err "  $leftover"
}

begin "an intermediate file in a writable place is refused, in this study and the next"
mkdir work
put raw 4
put run.sh "[ -e raw ] && sort raw > '$PWD/work/clean'; wc -l < '$PWD/work/clean' > total"
expect_refusal "$PWD/work/clean" -o total --writable work -- sh run.sh
expect_refusal "$PWD/work/clean" -o total --writable work -- sh run.sh
expect_refusal "$PWD/work/clean" -o total --writable work/clean -- sh run.sh

begin "so is a cache in shared memory, in this study and the next"
put a '4 and a tail'
cached="[ -e $memory/x ] || cut -c1 a > $memory/x; cat $memory/x"
expect_refusal "$memory/x" --stdout -- sh -c "$cached"
expect_refusal "$memory/x" --stdout -- sh -c "$cached"

begin "shared memory counts once it's open, since it can be mapped"
echo 4 > "$memory/x"
expect_refusal "$memory/x" --stdout -- sh -c ": <> $memory/x"

begin "a cache that's opened to write and then mapped is refused"
mkdir work
put a '4 and a tail'
expect_refusal "$PWD/work/x" --stdout --writable work -- sh -c "
  [ -e '$PWD/work/x' ] || cut -c1 a > '$PWD/work/x'; '$top/peek' wm '$PWD/work/x'"

begin "a leftover is refused however it's opened and read, in either kind of place"
mkdir work
for file in "$PWD/work/x" "$memory/x"; do
  echo 4 > "$file"
  for how in r rm w wm; do
    expect_refusal "$file" --stdout --writable work -- "$top/peek" $how "$file"
  done
done

begin "a leftover that's linked or moved into place is refused"
mkdir work
put a '4 and a tail'
expect_refusal "$PWD/work/x" -o total --writable work -- sh -c "
  [ -e '$PWD/work/x' ] || cut -c1 a > '$PWD/work/x'; ln '$PWD/work/x' total"
expect_refusal "$PWD/work/x" -o total --writable work -- sh -c "
  mv '$PWD/work/x' total; cut -c1 a > '$PWD/work/x'"

begin "a log is no leftover, however it's opened"
mkdir work
put answers 4
put unused 5
study 0 --stdout --writable work -- sh -ec "
  echo ran >> '$PWD/work/log'; echo ran > '$PWD/work/latest'; echo ran 1<> '$PWD/work/status'
  wc answers"
expect_needed answers
[ "$(wc -l < work/log)" = "$(count_runs)" ] || fail "a run is missing from the log"

begin "a log that has nothing added to it doesn't stop the study"
mkdir work
echo earlier > work/log
put answers 4
study 0 --stdout --writable work -- sh -c "wc answers 2>> '$PWD/work/log'"
expect_needed answers

begin "a marker that's never read is named in the report"
mkdir work
echo other > work/other
put raw 4
study 0 --stdout --writable work -- sh -c "grep -q 4 raw && touch '$PWD/work/ok'; ls '$PWD/work/ok'"
named=$(section 'Changed outside' | grep -v ^/dev/shm/)
[ "$named" = "$PWD/work/ok" ] || fail "expected just the marker to be named"

begin "a run can read back what it has made itself, beside other programs' files"
mkdir work
echo other > work/other
echo other > "$memory/other"
put answers 4
study 0 --stdout --writable work -- sh -c "
  sort answers > $memory/own; sort $memory/own > '$PWD/work/own'; wc < '$PWD/work/own'
  rm $memory/own '$PWD/work/own'"
expect_needed answers

begin "an analysis that can do without its cache is made to"
put a '4 and a tail'
study 0 --stdout -- sh -c "cut -c1 a > \$TMPDIR/x && cp \$TMPDIR/x $memory/cache
  grep . \$TMPDIR/x || cat $memory/cache"
expect_needed a
expect_text out 'Permission denied'

begin "the reference's outputs can't stand in, even if a shared place holds them"
put a '4 and a tail'
peek='cut -c1 a > out || cat ../../reference/* > out'
study 0 -o out --writable scratch -- sh -ec "echo ran > '$TMPDIR/log'; rm '$TMPDIR/log'; $peek"
expect_needed a
TMPDIR=$memory
study 0 -o out -- sh -c "$peek"
expect_needed a

begin "a run can't fill the next one's folder"
put a '4 and a tail'
study 1 --stdout --writable scratch -- sh -c 'mkdir -p ../../run-2/project-2; cut -c1 a'
expect_text err 'run-2'

begin "nothing can be left in /dev itself"
study 0 --stdout -- sh -ec 'if mkdir /dev/only-needed-test; then rmdir /dev/only-needed-test; exit 1; fi
  echo 4 > /dev/null; head -c 1 /dev/zero'

begin "someone who follows the log doesn't stop the study, or cost it shared memory"
mkdir work
echo started > work/log
put answers 4
(for _ in $(seq 600); do [ -e finished ] || { cat work/log > /dev/null; sleep 0.02; }; done) &
study 0 --stdout --writable work -- sh -c "
  echo ran >> '$PWD/work/log'; sleep 0.1; sort answers > $memory/own; wc < $memory/own; rm $memory/own"
touch finished
wait
expect_needed answers
