#!/bin/sh
# Outside the project, a fenced run can read and list what the user can.
set -e
. "$(dirname "$0")/helpers.sh"
skip_without_veil
bind_by_modes

expect_weight() {
  expect_line out "  $(echo "weight $1" | sha256sum | cut -c-64)  total"
}

begin "a wildcard works in the folder above the project"
echo 3 > census-2020.csv
put run.sh "echo weight \$(cat $PWD/census-*.csv || echo 1) > total"
study 0 -o total -- sh run.sh
expect_weight 3

begin "a file can be read through a folder that can only be entered"
mkdir shared
echo 3 > shared/weight
put run.sh "echo weight \$(cat $PWD/shared/weight || echo 1) > total"
chmod 311 .
study 0 -o total -- sh run.sh
expect_weight 3

begin "the root can be listed"
put answers '4 from the survey'
study 0 -o total -- sh -c 'ls / > /dev/null || exit 9; [ -e answers ] || exit 7; cut -c1 answers > total'
diff - out <<'END' || fail "the report is wrong"
Reproduced 1 output in a fresh folder with 1 of 1 file (18 B of 18 B), after 5 runs.

Needed, with what happened when each was withheld:
  answers (18 B)
    The analysis exited with code 7.

The outputs, by SHA-256:
  7de1555df0c2700329e815b93b32c571c3ea54dc967b89e81ab73b9972b72d1d  total
END
