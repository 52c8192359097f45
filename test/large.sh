#!/bin/sh
# A cluttered project takes few runs, and its names can be anything.
set -e
. "$(dirname "$0")/helpers.sh"

begin "5,000 files and a large one"
for folder in $(seq 50); do
  mkdir "survey/$folder"
  seq 10000 | split -l 100 -d - "survey/$folder/part"
done
head -c 100000000 /dev/zero > survey/video
study 0 --stdout -- cksum 7/part03 42/part77
expect_needed 42/part77 7/part03
# That allows for a disk that doesn't record reads, where the search has no hints.
[ "$(count_runs)" -le 100 ] || fail "it took too many runs"
study 0 --stdout --keep 'part*' --save share -- cksum 7/part03 42/part77
expect_text out 'with 5,000 of 5,001 files'
expect_text out 'after 4 runs.'
[ "$(grep -c '/part' out) $(wc -l < share/files.txt)" = '5000 5000' ] || fail "some aren't listed"

begin "names that aren't plain text"
latin1=$(printf 'caf\351')
put "$latin1/a b" 1
put "$(printf 'two\nlines')" 2
put unused 3
study 0 -o total --save share -- sh -c 'cat "$1/a b" two* > total' sh "$latin1"
rm survey/unused
diff -r survey share/files || fail "the wrong files were saved"
