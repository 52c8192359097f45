#!/bin/sh
# The reference run has to match the results that are already in the project.
set -e
. "$(dirname "$0")/helpers.sh"

expect_line() {
  grep -qxF -- "$2" "$1" || fail "expected the line '$2' in $1"
}

begin "a reference that falls back, since an input was taken for a copy, gives no set"
put answers '4 from the survey'
put config 2
put results/config-used 2
put results/total 8
multiply='mkdir -p results; w=$(cat "$1" 2> /dev/null || echo 1); echo $w > results/config-used
  echo $((w * $(cut -c1 answers))) > results/total'
study 1 -o results/ --save share -- sh -c "$multiply" sh config
[ ! -s out ] && [ ! -e share ] || fail "a set was given"
expect_line err '  results/config-used, line 1: "2\n" became "1\n"'
expect_line err '  results/total, line 1: "8\n" became "4\n"'
[ "$(grep -A1 'name it with --input' err | tail -n 1)" = '  config' ] || fail "the copy isn't named"
expect_text err --stale
study 0 -o results/ --input config -- sh -c "$multiply" sh config
expect_needed answers config

begin "nor does one that falls back since it reads an input by its absolute path"
put answers '4 from the survey'
put config 2
put results/total 8
study 1 -o results/ -- sh -c "$multiply" sh "$PWD/survey/config"
expect_line err '  results/total, line 1: "8\n" became "4\n"'

begin "wherever an old result is kept, it has to be matched unless it's empty or called stale"
for keeping in \
  'mv store results' \
  'ln -s store results' \
  'mkdir results; ln -s ../store/deep results' \
  'mkdir -p results/deep; ln -s "$PWD"/store/deep/* results/deep'
do
  while IFS='|' read -r name holds difference; do
    rm -r survey
    put answers '4 from the survey'
    mkdir -p survey/store/deep
    printf "$holds" > "survey/store/deep/$name"
    (cd survey && sh -ec "$keeping")
    count='[ ! -e "results/deep/$0" ]; mkdir -p results/deep
      cut -c1 answers > results/deep/total'
    if [ -n "$difference" ]; then
      study 1 -o results -- sh -ec "$count" "$name"
      expect_line err "  results/deep/$name$difference"
    else
      study 0 -o results -- sh -ec "$count" "$name"
      expect_needed answers
    fi

    study 0 -o results --stale "results/deep/$name" -- sh -ec "$count" "$name"
    expect_needed answers
    unmatched=results/deep/$name
    if [ "$name $holds" = 'total 4\n' ]; then unmatched=; fi
    [ "$(sed -n '/^Old outputs that/,/^$/s/^  //p' out)" = "$unmatched" ] \
      || fail "expected '$unmatched' to be unmatched, after $keeping"
  done <<'END'
total|4\n|
total||
total|3\n|, line 1: "3\n" became "4\n"
total|4\n5\n|, line 2: "5\n" became the end of the file
total|4\0| differs at byte 2
other||
other|4\n| wasn't written
END
done
