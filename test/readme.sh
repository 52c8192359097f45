#!/bin/sh
# README.md's examples run as they're shown.
set -e
. "$(dirname "$0")/helpers.sh"

begin "each command runs, and its report has the lines that are quoted after it"
mkdir -p blocks repository/out
cp -R "$tests/../example" repository
ln -s "$PROGRAM" repository/out/only-needed
awk '!/^    / { count++; next } { print substr($0, 5) > sprintf("blocks/%04d", count) }' \
  "$tests/../README.md"

for block in blocks/*; do
  case $(cat "$block") in
    'stet release -o out/only-needed') ;;  # The link stands for this.
    out/only-needed*)
      code=0
      (cd repository && sh "../$block") > out 2> err || code=$?
      [ "$code" = 3 ] || fail "$(cat "$block") ended with $code" ;;
    tar*) (cd repository && sh "../$block") || fail "tar refused the lists" ;;
    *) while IFS= read -r line; do expect_line out "$line"; done < "$block" ;;
  esac
done
