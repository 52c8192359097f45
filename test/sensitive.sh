#!/bin/sh
# A sensitive file's copies and backups are sensitive too. keep.sh tries them with --keep.
set -e
. "$(dirname "$0")/helpers.sh"

begin "the unpacked copy of a gzipped sensitive file is flagged"
put work/rows 'Ann 555'
gzip < survey/work/rows > survey/names.gz
study 3 --stdout -s names.gz -- wc work/rows

begin "a sensitive file's copy that's gzipped in parts is flagged"
put private/rows "$(seq 100)"
(seq 50 | gzip; seq 51 100 | gzip) > survey/export.gz
study 3 --stdout -s private/ -- sh -c 'zcat export.gz | wc -l'
expect_section SENSITIVE export.gz

begin "a copy of a file in a sensitive folder outside the project is flagged"
mkdir vault
echo Ann > vault/names
ln -s "$PWD/vault" survey/private
put rows Ann
study 3 --stdout -s private -- wc rows

begin "a sensitive folder's archive is flagged if it's needed"
put private/rows "$(printf '17,41\n18,37')"
put old/Private.ZIP '4 packed rows'
study 3 -o total -s private/ -- sh -c '[ -e old/Private.ZIP ] || exit 7; cut -c1 old/Private.ZIP > total'
expect_report <<'END'
Reproduced 1 output in a fresh folder with 1 of 2 files (14 B of 26 B), after 10 runs.

SENSITIVE AND NEEDED. Don't share these without a review:
  old/Private.ZIP

Needed, with what happened when each was withheld:
  old/Private.ZIP (14 B, SENSITIVE)
    The analysis exited with code 7.

Sensitive, and not needed:
  private/
END

begin "a sensitive pattern that only matches a backup is refused"
put answers '4 from the survey'
put responses.csv.bak 17,41
study 2 -o total -s responses.csv -- sh -c '[ -e answers ] || exit 7; cut -c1 answers > total'
expect_message "--sensitive 'responses.csv' matches nothing in the project."

begin "a needed plain copy is flagged, and its original isn't needed"
put names '4 Ann'
put rows '4 Ann'
study 3 -o total -s names -- sh -c '[ -e rows ] || exit 7; echo 4 > total'
expect_report <<'END'
Reproduced 1 output in a fresh folder with 1 of 2 files (6 B of 12 B), after 7 runs.

SENSITIVE AND NEEDED. Don't share these without a review:
  rows

Needed, with what happened when each was withheld:
  rows (6 B, SENSITIVE)
    The analysis exited with code 7.

Sensitive, and not needed:
  names
END
