#!/bin/sh
# The two saved lists together give exactly the set that was tested.
set -e
source=$(realpath "$(dirname "$0")/..")
. "$source/test/helpers.sh"

# Packs from the saved copy by README.md's command, and then from the project, and unpacks each.
pack_and_unpack() {
  shown=$(grep '^    tar .* -C share/files ' "$source/README.md") || fail "README.md has no command"
  for from in share/files survey; do
    sh -c "$(echo "$shown" | sed "s|-C share/files|-C $from|")" || fail "tar refused the lists"
    rm -rf unpacked
    mkdir unpacked
    tar -C unpacked -xf share.tar
    diff -r --no-dereference share/files unpacked || fail "tar took another set from $from"
  done
}

begin "README.md's example reproduces once it's packed as shown, and unpacked"
cp -R "$source/example/." survey
study 3 --output results/ --sensitive private/ --save share -- ./analysis.sh
pack_and_unpack
(cd unpacked && ./analysis.sh) || fail "the analysis failed"
cmp survey/results/mean.csv unpacked/results/mean.csv || fail "the result differs"

begin "tar takes each folder that's needed empty, and nothing in it, whatever its name"
for code in 1 9 10 11 12 13 32 42 45 92 127 160; do
  byte=$(printf "\\$(printf %o "$code")x")
  mkdir "survey/${byte%x}-v${byte%x}"
  echo Ann > "survey/${byte%x}-v${byte%x}/names"
done
put data/answers 4
put data/cache/deep/names Ann
ln -s data/cache survey/cache
study 0 --stdout -s names --save share -- sh -c 'find . ! -name names | LC_ALL=C sort'
pack_and_unpack
[ -z "$(find unpacked -name names)" ] || fail "a withheld file was packed"

begin "tar reads the list as exactly the needed files, whatever their names begin and end with"
for code in $(seq 1 46) 92 127 160; do
  byte=$(printf "\\$(printf %o "$code")x")
  : > "survey/${byte%x}-v${byte%x}"
done
study 0 --stdout --save share -- ls -A
mkdir unpacked
tar -C survey -cf archive -T "$PWD/share/files.txt" || fail "tar refused the list"
tar -C unpacked -xf archive
diff -r survey unpacked || fail "tar took the wrong files"
