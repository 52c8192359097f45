#!/bin/sh
# The two saved lists together give exactly the set that was tested.
set -e
source=$(realpath "$(dirname "$0")/..")
. "$source/test/helpers.sh"

# Runs the line of README.md that begins with these words.
run_as_shown() {
  line=$(grep "^    $1 " "$source/README.md") || fail "README.md doesn't show $1"
  sh -c "$line"
}

unpack() {
  rm -rf unpacked
  mkdir unpacked
  tar -C unpacked -xf share.tar
  diff -r --no-dereference share/files unpacked || fail "tar took another set"
}

begin "README.md's example reproduces once it's packed as shown, and unpacked"
cp -R "$source/example/." survey
ln -s survey example
study 3 --output results/ --sensitive private/ --save share -- ./analysis.sh
run_as_shown tar || fail "tar refused the lists"
unpack
(cd unpacked && ./analysis.sh) || fail "the analysis failed"
cmp survey/results/mean.csv unpacked/results/mean.csv || fail "the result differs"

begin "tar takes each folder that's needed empty, and nothing in it, whatever its name"
ln -s survey example
for code in 1 9 10 11 12 13 32 42 45 92 127 160; do
  byte=$(printf "\\$(printf %o "$code")x")
  mkdir "survey/${byte%x}-v${byte%x}"
  echo Ann > "survey/${byte%x}-v${byte%x}/names"
done
put data/answers 4
put data/cache/deep/names Ann
ln -s data/cache survey/cache
study 0 --stdout -s names --save share -- sh -c 'find . ! -name names | LC_ALL=C sort'
run_as_shown tar || fail "tar refused the lists"
unpack
[ -z "$(find unpacked -name names)" ] || fail "a withheld file was packed"
