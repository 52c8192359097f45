#!/bin/sh
# The report names each kept link that won't work for whoever receives the set.
set -e
. "$(dirname "$0")/helpers.sh"

begin "a kept link whose target was dropped is named, after what wasn't kept"
put answers '4 from the survey'
put legal/MIT 'Permission is granted'
put total 4
ln -s legal/MIT survey/LICENSE
study 0 -o total --keep LICENSE --keep total --save share -- sh -c 'cut -c1 answers > total'
[ "$(sed -n '/^NOT KEPT/,/^Left out/p' out)" = 'NOT KEPT, though --keep covers them:
  total (an old output)

Kept links that lead to something missing from the set:
  LICENSE -> legal/MIT

Left out as old outputs:' ] || fail "the report is wrong"
[ ! -e share/files/legal ] || fail "the target was brought in"
