#!/bin/sh
# Files that --keep has in the set, whether or not the analysis needs them.
set -e
. "$(dirname "$0")/helpers.sh"

total='[ -e answers ] || exit 7; cut -c1 answers > total'

begin "files that the analysis never reads are counted and listed, and cost no runs"
put answers '4 from the survey'
put LICENSE 'CC BY'
put docs/codebook.txt 'score: 1 to 5'
put total 4
study 0 -o total --keep LICENSE --keep docs/ -- sh -c "$total"
expect_report <<'END'
Reproduced 1 output in a fresh folder with 3 of 4 files (38 B of 40 B), after 5 runs.

Needed, with what happened when each was withheld:
  answers (18 B)
    The analysis exited with code 7.

Kept as asked, and never withheld:
  LICENSE (6 B)
  docs/codebook.txt (14 B)

Left out as old outputs:
  total
END

begin "they're in every run, and one that two patterns cover is listed once"
put answers '4 from the survey'
put README.md 'Run it with sh.'
mkdir -p survey/docs/a
: > survey/docs/a/notes.md
study 0 -o total --keep '*.md' --keep README.md -- sh -c "
  [ -e README.md ] && [ -e docs/a/notes.md ] || exit 8; $total"
expect_report <<'END'
Reproduced 1 output in a fresh folder with 3 of 3 files (34 B of 34 B), after 5 runs.

Needed, with what happened when each was withheld:
  answers (18 B)
    The analysis exited with code 7.

Kept as asked, and never withheld:
  README.md (16 B)
  docs/a/notes.md (0 B)
END

begin "one that the analysis reads has no evidence"
put answers '4 from the survey'
put run.sh 'cut -c1 answers > total 2>/dev/null || echo 0 > total'
study 0 -o total --keep run.sh -- sh run.sh
expect_report <<'END'
Reproduced 1 output in a fresh folder with 2 of 2 files (72 B of 72 B), after 5 runs.

Needed, with what happened when each was withheld:
  answers (18 B)
    The analysis reported success, but its outputs changed.
      total, line 1: "4\n" became "0\n"

Kept as asked, and never withheld:
  run.sh (54 B)
END

begin "one can make another file unnecessary"
put answers '4 from the survey'
put published '4 from the survey, as it was published'
study 0 -o total --keep published -- sh -c '
  for f in answers published; do [ ! -e $f ] || exec cut -c1 $f > total; done; exit 7'
expect_report <<'END'
Reproduced 1 output in a fresh folder with 1 of 2 files (39 B of 57 B), after 4 runs.

Kept as asked, and never withheld:
  published (39 B)
END

begin "a needed sensitive file is flagged beside them"
put answers '4 from the survey'
put LICENSE 'CC BY'
study 3 -o total -s answers --keep LICENSE -- sh -c "$total"
expect_report <<'END'
Reproduced 1 output in a fresh folder with 2 of 2 files (24 B of 24 B), after 5 runs.

SENSITIVE AND NEEDED. Don't share these without a review:
  answers

Needed, with what happened when each was withheld:
  answers (18 B, SENSITIVE)
    The analysis exited with code 7.

Kept as asked, and never withheld:
  LICENSE (6 B)
END

begin "their list is never shortened"
put answers '4 from the survey'
for wave in $(seq -w 11); do put "docs/wave$wave.txt" "wave ${wave#0}"; done
study 0 -o total --keep docs -- sh -c "$total"
expect_report <<END
Reproduced 1 output in a fresh folder with 12 of 12 files (97 B of 97 B), after 5 runs.

Needed, with what happened when each was withheld:
  answers (18 B)
    The analysis exited with code 7.

Kept as asked, and never withheld:
$(seq -f '  docs/wave%02g.txt (7 B)' 9)
  docs/wave10.txt (8 B)
  docs/wave11.txt (8 B)
END

begin "they're saved like the rest, and an empty folder among them only stays if it's needed"
put rows '4 from the survey'
put docs.md 'See docs/.'
put docs/deep/codebook 'score: 1 to 5'
put logs/README.md 'Logs go here.'
put logs/monday 'took 3 s'
mkdir survey/docs/cache survey/docs/unused
study 0 --stdout --keep docs/ --keep '*.md' --save share -- sh -ec '[ -d logs ]; ls docs/cache rows'
expect_needed docs/cache/ rows
expect_section 'Kept as' 'docs.md (11 B) docs/deep/codebook (14 B) logs/README.md (14 B)'
[ "$(paste -sd ' ' share/files.txt)" = 'docs/deep/codebook docs.md logs/README.md rows' ] \
  || fail "the wrong files are listed"
[ "$(cat share/folders.txt)" = docs/cache ] || fail "the wrong folders are listed"
rm -r survey/logs/monday survey/docs/unused
diff -r survey share/files || fail "the wrong files were saved"

begin "there's nothing to search if everything is kept"
put answers '4 from the survey'
put docs/deep/codebook 'score: 1 to 5'
study 0 -o total --keep '*' -- sh -c "$total"
expect_text out 'with 2 of 2 files (32 B of 32 B), after 3 runs.'

begin "a link is kept by itself, and gets both warnings"
put answers '4 from the survey'
put drafts/codebook 'score: 1 to 5'
echo 'CC BY' > licence
mkdir survey/docs
ln -s "$PWD/licence" survey/docs/licence
ln -s "$PWD/survey/drafts/codebook" survey/docs/codebook
study 0 -o total --keep docs/ --save share -- sh -c "$total"
expect_needed answers
expect_section 'Kept as' 'docs/codebook (link) docs/licence (link)'
expect_section 'Links that are needed' docs/licence
expect_section 'Links that were given' docs/codebook
[ "$(readlink share/files/docs/codebook)" = ../drafts/codebook ] || fail "it has the wrong target"

begin "a pattern that covers no file or link is refused before any run"
put answers '4 from the survey'
put README.md 'Run it with sh.'
put LICENSE 'CC BY'
mkdir -p survey/docs/empty
mkfifo survey/pipe
for pattern in LICENCE docs/ pipe; do
  study 2 -o total --keep README.md --keep $pattern -- sh -c "$total"
  expect_message "--keep '$pattern' covers no readable file or link in the project."
done

begin "a pattern that begins with ! is refused"
put answers '4 from the survey'
put notes lunch
study 2 -o total --keep '!notes' -- sh -c 'cut -c1 answers > total'
expect_message "'!notes' isn't a valid pattern."

begin "old outputs, their copies and pipes are still left out, and every one is named"
put answers '4 from the survey'
put docs/codebook 'score: 1 to 5'
put total 4
for number in $(seq -w 11); do put docs/total$number 4; done
mkfifo survey/docs/pipe
study 0 -o total --keep docs/ --keep total --save share -- sh -c "
  [ ! -e total ] && [ \"\$(ls docs)\" = codebook ] || exit 8; $total"
copies=$(seq -s ' ' -f 'docs/total%02g (a copy of an output)' 11)
expect_section 'Kept as' 'docs/codebook (14 B)'
expect_section 'NOT KEPT' "docs/pipe (unreadable, or not a file) $copies total (an old output)"
[ "$(paste -sd ' ' share/files.txt)" = 'answers docs/codebook' ] || fail "the wrong files are listed"

begin "a copy of a fresh output can't stand in for the data, and is only kept as an --input"
put answers '4 from the survey'
put docs/example 4
study 0 -o total --keep docs/ --save share -- sh -c 'cut -c1 answers > total || cp docs/example total'
expect_needed answers
expect_section 'Kept as' ''
expect_section 'NOT KEPT' 'docs/example (a copy of an output)'
[ "$(ls share/files)" = answers ] || fail "it or its folder was saved"
study 0 -o total --keep docs/ --input example -- sh -c "$total"
expect_section 'Kept as' 'docs/example (2 B)'
expect_section 'NOT KEPT' ''

begin "a sensitive file is still withheld, and then it's either flagged or named as left out"
put docs/codebook 'score: 1 to 5'
put docs/.env 'TOKEN=1'
put docs/rows Ann
put docs/sample Ann
study 3 --stdout -s rows --keep docs/ --save share -- wc docs/rows
expect_section SENSITIVE docs/rows
expect_needed docs/rows
expect_section 'Kept as' 'docs/codebook (14 B)'
expect_section 'NOT KEPT' 'docs/.env (sensitive, and not needed) docs/sample (sensitive, and not needed)'
[ "$(ls -A share/files/docs | paste -sd ' ')" = 'codebook rows' ] || fail "the wrong files were saved"

begin "so are its backups, whatever they hold"
put answers '4 from the survey'
put data/codebook 'score: 1 to 5'
put data/responses.csv "$(printf '17,41\n18,37')"
put data/responses.csv.bak 17,41
put data/responses.csv.xz packed
study 0 -o total -s responses.csv --keep data/ -- sh -c "$total"
expect_report <<'END'
Reproduced 1 output in a fresh folder with 2 of 5 files (32 B of 57 B), after 6 runs.

Needed, with what happened when each was withheld:
  answers (18 B)
    The analysis exited with code 7.

Kept as asked, and never withheld:
  data/codebook (14 B)

NOT KEPT, though --keep covers them:
  data/responses.csv (sensitive, and not needed)
  data/responses.csv.bak (sensitive, and not needed)
  data/responses.csv.xz (sensitive, and not needed)

Sensitive, and not needed:
  data/responses.csv
  data/responses.csv.bak
  data/responses.csv.xz
END

begin "a credential's backup needs no pattern"
put answers '4 from the survey'
put docs/codebook 'score: 1 to 5'
put docs/upload.pem~ secret
study 0 -o total --keep docs/ -- sh -c "$total"
expect_report <<'END'
Reproduced 1 output in a fresh folder with 2 of 3 files (32 B of 39 B), after 6 runs.

Needed, with what happened when each was withheld:
  answers (18 B)
    The analysis exited with code 7.

Kept as asked, and never withheld:
  docs/codebook (14 B)

NOT KEPT, though --keep covers them:
  docs/upload.pem~ (sensitive, and not needed)

Sensitive, and not needed:
  docs/upload.pem~
END

begin "another file's backup is kept, and so is a sensitive name with another ending"
put answers '4 from the survey'
put data/codebook.bak 'score: 1 to 4'
put data/responses.csv "$(printf '17,41\n18,37')"
put data/responses.csv.md 'id, age'
study 0 -o total -s responses.csv --keep data/ -- sh -c "$total"
expect_report <<'END'
Reproduced 1 output in a fresh folder with 3 of 4 files (40 B of 52 B), after 6 runs.

Needed, with what happened when each was withheld:
  answers (18 B)
    The analysis exited with code 7.

Kept as asked, and never withheld:
  data/codebook.bak (14 B)
  data/responses.csv.md (8 B)

NOT KEPT, though --keep covers them:
  data/responses.csv (sensitive, and not needed)

Sensitive, and not needed:
  data/responses.csv
END
