#!/bin/sh
# The reference run has to match the results that are already in the project.
set -e
. "$(dirname "$0")/helpers.sh"

begin "a reference that falls back, since an input was taken for a copy, gives no set"
put answers '4 from the survey'
put config 2
put results/config-used 2
put results/total 8
multiply='mkdir -p results; w=$(cat "$1" 2> /dev/null || echo 1); echo $w > results/config-used
  echo $((w * $(cut -c1 answers))) > results/total'
study 1 -o results/ --save share -- sh -c "$multiply" sh config
[ ! -s out ] && [ ! -e share ] || fail "a set was given"
expect_line err '  results/config-used, line 1: "2\n" became "1\n"'
expect_line err '  results/total, line 1: "8\n" became "4\n"'
expect_section 'Left out as copies.*name it with --input' config err
expect_text err --stale
study 0 -o results/ --input config -- sh -c "$multiply" sh config
expect_needed answers config

begin "nor does one that falls back since it reads an input by its absolute path"
put answers '4 from the survey'
put config 2
put results/total 8
study 1 -o results/ -- sh -c "$multiply" sh "$PWD/survey/config"
expect_line err '  results/total, line 1: "8\n" became "4\n"'

begin "wherever an old output is stored, it has to be matched unless it's empty or called stale"
for keeping in \
  'mv store results' \
  'ln -s store results' \
  'mkdir results; ln -s ../store/deep results' \
  'mkdir -p results/deep; ln -s "$PWD"/store/deep/* results/deep' \
  'mv store ../disk; ln -s ../disk results' \
  'mv store ../disk; mkdir results; ln -s ../../disk/deep results' \
  'mv store ../disk; mkdir -p results/deep; ln -s "$PWD"/../disk/deep/* results/deep' \
  'mv store ../disk; mkdir hop; ln -s hop results; ln -s ../../disk/deep hop' \
  'mkdir -p ../disk/deep; ln -s "$PWD"/store/deep/* ../disk/deep; ln -s ../disk results'
do
  while IFS='|' read -r name holds difference; do
    rm -rf survey disk
    put answers '4 from the survey'
    mkdir -p survey/store/deep
    printf "$holds" > "survey/store/deep/$name"
    (cd survey && sh -ec "$keeping")
    count='[ ! -e "results/deep/$0" ]; mkdir -p results/deep
      cut -c1 answers > results/deep/total'
    if [ -n "$difference" ]; then
      study 1 -o results -- sh -ec "$count" "$name"
      expect_line err "  results/deep/$name$difference"
    else
      study 0 -o results -- sh -ec "$count" "$name"
      expect_needed answers
    fi

    study 0 -o results --stale "results/deep/$name" -- sh -ec "$count" "$name"
    expect_needed answers
    unmatched=results/deep/$name
    if [ "$name $holds" = 'total 4\n' ]; then unmatched=; fi
    expect_section 'Old outputs that' "$unmatched"
  done <<'END'
total|4\n|
total||
total|3\n|, line 1: "3\n" became "4\n"
total|4\n5\n|, line 2: "5\n" became the end of the file
total|4\0| differs at byte 2
other||
other|4\n| wasn't written
END
done

begin "a stale output is still reported, and so is an empty one"
put answers '4 from the survey'
put total 3
: > survey/total.keep
count='[ -e answers ] || exit 7; cut -c1 answers > total'
study 1 -o total -- sh -c "$count"
expect_text err --stale
study 0 -o 'total*' --stale total -- sh -c "$count"
expect_report <<'END'
Reproduced 1 output in a fresh folder with 1 of 3 files (18 B of 20 B), after 5 runs.

Needed, with what happened when each was withheld:
  answers (18 B)
    The analysis exited with code 7.

Old outputs that the reference run didn't match. Check why:
  total
  total.keep

Left out as old outputs:
  total
  total.keep
END

begin "--stale only excuses what it names"
put answers '4 from the survey'
put results/total 3
put results/by-region north,1
count='cut -c1 answers > results/total'
study 1 -o results/ --stale results/total -- sh -c "$count"
expect_section 'only-needed: ' "results/by-region wasn't written" err
expect_section 'Left out as copies' '' err
study 0 -o results/ --stale results/total --stale 'by-*' -- sh -c "$count"
study 2 -o results/ --stale answers -- sh -c "$count"
expect_text err "--stale 'answers'"

begin "every unmatched output and every copy is named, however many there are"
for number in $(seq 12); do
  put "results/$number" "$number"
  put "settings/$number" "$number"
done
study 1 -o results/ -- touch results/done
[ "$(section 'only-needed: ' err | grep -c ^results/)" = 12 ] || fail "some outputs are missing"
[ "$(section 'Left out as copies' err | grep -c ^settings/)" = 12 ] || fail "some copies are missing"

begin "an analysis that doesn't repeat is blamed for that, and not for its old output"
put total 3
study 1 -o total -- sh -c 'pwd > total'
expect_text err "a second run didn't reproduce the reference"

begin "an old output on another disk has to be matched too"
put answers '4 from the survey'
mkdir disk
echo 8 > disk/total
ln -s "$PWD/disk" survey/results
count='mkdir -p results; cut -c1 answers > results/total'
study 1 -o results/ -- sh -c "$count"
expect_line err '  results/total, line 1: "8\n" became "4\n"'
study 0 -o results/ --stale results/ -- sh -c "$count"

begin "an old output that holds nothing doesn't stop the study"
put answers '4 from the survey'
mkdir survey/results empty
mkfifo survey/results/pipe
ln -s missing survey/results/nowhere
ln -s loop survey/results/loop
ln -s /dev/null "$PWD/empty" survey/results
study 0 -o results/ -- sh -c "$count"
study 0 -o results/ --stale nowhere -- sh -c "$count"

begin "one that may hold results that can't be compared does"
put answers '4 from the survey'
mkdir disk survey/store
for place in "$PWD/disk" "$PWD/survey/store"; do
  for target in . "$PWD/survey" /; do
    ln -sfn "$place" survey/results
    ln -sfn "$target" "$place/more"
    study 1 -o results -- sh -c "$count"
    expect_line err "  results/more can't be compared"
    study 0 -o results --stale more -- sh -c "$count"
  done
done

begin "a link to a file isn't an old output for a pattern that only matches folders"
echo '4 from the survey' > census
ln -s "$PWD/census" survey/results.txt
put answers '5 more'
study 0 -o 'results*/' -- sh -c "$count"
expect_needed answers
