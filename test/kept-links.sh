#!/bin/sh
# The report names each kept link that won't work for whoever receives the set.
set -e
. "$(dirname "$0")/helpers.sh"

begin "a kept link whose target was dropped is named, after what wasn't kept"
put answers '4 from the survey'
put legal/MIT 'Permission is granted'
put total 4
ln -s legal/MIT survey/LICENSE
study 0 -o total --keep LICENSE --keep total --save share -- sh -c 'cut -c1 answers > total'
expect_section 'NOT KEPT' 'total (an old output)'
expect_section 'Kept links' 'LICENSE -> legal/MIT'
expect_headings <<'END'
Needed, with what happened when each was withheld:
Kept as asked, and never withheld:
NOT KEPT, though --keep covers them:
Kept links that lead to something missing from the set:
Left out as old outputs:
The outputs, by SHA-256:
END
[ ! -e share/files/legal ] || fail "the target was brought in"

begin "however it's spelled, a link is named just if the saved one shows less than the original"
put answers 4
put dropped 5
put whole/deep/file 6
put part/file 7
put part/deep/dropped 8
put piped/file 9
mkfifo survey/piped/pipe
mkdir survey/links survey/empty survey/whole/empty
ln -s whole survey/kept-hop
ln -s whole survey/dropped-hop
ln -s loop survey/loop
names='. answers dropped missing whole part piped deep file empty kept-hop dropped-hop loop'
for first in $names; do
  for rest in '' / /.. /../answers $(printf '/%s ' $names); do
    name=$(echo "$first$rest" | tr / _)
    ln -s "../$first$rest" "survey/links/relative-$name"
    ln -s "$PWD/survey/$first$rest" "survey/links/absolute-$name"
  done
done
# These lead outside.
rm survey/links/*-.[_].. survey/links/*-._.._answers
study 0 --stdout --keep links/ --keep file --keep kept-hop --keep ./loop --save share -- wc answers

# shown LINK lists all but the folders where a link leads, and fails if it can't be followed.
shown() { [ -e "$1" ] && find -H "$1" ! -type d | LC_ALL=C sort; }
for link in $(cd survey && find kept-hop links loop -type l | LC_ALL=C sort); do
  original=$(cd survey && shown "$link") && saved=$(cd share/files && shown "$link") \
    && [ "$saved" = "$original" ] || echo "$link -> $(readlink "share/files/$link")"
done > expected
section 'Kept links that' | diff expected - > err || fail "the wrong ones are named"

begin "a link that leads outside, or that's needed, isn't named there"
put answers 4
put docs/dropped 5
echo 'CC BY' > licence
ln -s ../licence survey/outside
ln -s "$PWD/missing" survey/nowhere
ln -s .. survey/above
ln -s docs survey/needed
study 0 --stdout --keep outside --keep nowhere --keep above -- sh -c 'ls -d needed; wc answers'
expect_section 'Kept links' ''
expect_section 'Links that are needed' 'above nowhere outside'
