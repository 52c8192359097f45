#!/bin/sh
# Results with dates in them, compared by --varies.
set -e
. "$(dirname "$0")/helpers.sh"

begin "dates may differ between runs and from the old output, and the figures still count"
put answers '4 from the survey'
printf 'at 2026-3-1 9:5:0.1\nat 2026-3-1 9:5:2.7\ntotal 4\n' > survey/total
study 0 -o total --varies 'at ####-##-## #:#:#.#' -- sh -c '{
  echo "at 2027-01-08 09:30:00.000000000"; date "+at %F %T.%N"
  echo "total $(cut -c1 answers 2>/dev/null || echo 0)"; } > total'
expect_report total '\n\ntotal 4\n' <<'END'
Reproduced 1 output in a fresh folder with 1 of 2 files (18 B of 66 B), after 5 runs.

Needed, with what happened when each was withheld:
  answers (18 B)
    The analysis reported success, but its outputs changed.
      total, line 3: "total 4\n" became "total 0\n"

Left out as old outputs:
  total

Not compared. Check that no result is here:
  total, 2 matches, the longest "at 2027-01-08 09:30:00.000000000"
END

begin "an old output's figure counts, even on its date's line, and wherever it's stored"
put answers '4 from the survey'
count='mkdir -p results; echo "Generated Friday; total $(cut -c1 answers); end" > results/total'
for place in survey/results survey/store disk; do
  rm -rf survey/results survey/store
  mkdir $place
  [ -e survey/results ] || ln -s "$PWD/$place" survey/results
  echo 'Generated Monday; total 3; end' > $place/total
  study 1 -o results --varies 'Generated *;' -- sh -c "$count"
  expect_text err '"Generated Monday; total 3; end\n" became "Generated Friday; total 4; end\n"'
  expect_text err --stale
  echo 'Generated Wednesday; total 4; end' > $place/total
  study 0 -o results --varies 'Generated *;' -- sh -c "$count"
  expect_section 'Old outputs that' ''
done

begin "an old output that's nothing but a date isn't empty"
printf 'day 1' > survey/total.stamp
study 1 -o 'total*' --varies 'day #' -- sh -c 'echo day 2 > total'
expect_line err "  total.stamp wasn't written"

begin "a date that goes missing from standard output is a difference"
put stamp '2027-01-08 noon'
study 0 --stdout --varies 'Generated #-#-#' -- sh -c '
  if [ -e stamp ]; then echo "Generated $(cut -c1-10 stamp)"; else echo; fi; echo total 4'
expect_report /dev/stdout '\ntotal 4\n' <<'END'
Reproduced 1 output in a fresh folder with 1 of 1 file (16 B of 16 B), after 5 runs.

Needed, with what happened when each was withheld:
  stamp (16 B)
    The analysis reported success, but its outputs changed.
      /dev/stdout, line 1: "Generated 2027-01-08\n" became "\n"

Not compared. Check that no result is here:
  /dev/stdout, 1 match, the longest "Generated 2027-01-08"
END

begin "neither an output nor a template has to be text"
put answers '4 from the survey'
latin1=$(printf 'Cr\351\351')
study 0 -o plot.pdf --varies "/$latin1 (*)" -- sh -c '
  printf "\0/$0 (%s) %s" "$(ls)" "$(cut -c1 answers)" > "$TMPDIR/plot"
  mv "$TMPDIR/plot" plot.pdf' "$latin1"
expect_line out '      plot.pdf differs at byte 18'

begin "a template has to be sound, and to match in what the reference run writes"
put answers '4 from the survey'
count='[ -e answers ] || exit 7; echo "Generated 2027-01-08, total $(cut -c1 answers)" > total'
study 2 -o total --varies '#*' -- sh -c "$count"
expect_message "--varies '#*' has no ordinary character."
study 1 -o total --varies 'Generated #-#-#' --varies 'Printed #-#-#' -- sh -c "$count"
expect_text err "--varies 'Printed #-#-#'"
put total 'Printed 2026-3-1'
study 1 -o total --stale total --varies 'Printed #-#-#' -- sh -c "$count"
expect_text err "--varies 'Printed #-#-#'"

begin "a copy with another date can't stand in for the data"
put answers "4 from the survey, with the interviewer's notes"
put march 'Generated 2026-3-1, total 4'
put total 'Generated 2026-12-01, total 4'
fall_back='if [ -e answers ]; then echo "Generated 2027-01-08, total $(cut -c1 answers)" > total
  else cp march total 2>/dev/null || exit 7; fi'
study 0 -o total --varies 'Generated #-#-#' -- sh -c "$fall_back"
expect_report total ', total 4\n' <<'END'
Reproduced 1 output in a fresh folder with 1 of 3 files (48 B of 106 B), after 5 runs.

Needed, with what happened when each was withheld:
  answers (48 B)
    The analysis exited with code 7.

Left out as old outputs:
  total

Left out as copies of outputs. If one is an input, name it with --input:
  march

Not compared. Check that no result is here:
  total, 1 match, the longest "Generated 2027-01-08"
END

begin "nor can one of a new output, even behind a link, unless it's named as an input"
put answers "4 from the survey, with the interviewer's notes"
put march 'Generated 2026-3-1, total 4'
echo 'Generated 2026-04-01, total 4' > april
ln -s "$PWD/april" survey
study 0 -o total --varies 'Generated #-#-#' -- sh -c "$fall_back"
expect_needed answers
expect_section 'Left out as copies' 'april march'
study 0 --stdout --varies 'Generated #-#-#' -- sh -c "$fall_back; cat total"
expect_needed answers
study 0 -o total --varies 'Generated #-#-#' --input march -- cp march total
expect_needed march

begin "a dated copy of a stale output is in no run, wherever that output is stored"
put answers '4 from the survey'
put march 'day 3, total 3'
for keeping in \
  'mv store results' \
  'ln -s store results' \
  'mv store ../disk; ln -s ../disk results' \
  'mkdir hop; ln -s hop results; ln -s ../store hop'
do
  rm -rf survey/results survey/store survey/hop disk
  put store/total 'day 12, total 3'
  (cd survey && sh -ec "$keeping")
  study 0 -o results --stale results --varies 'day #' -- sh -ec '
    [ ! -e march ]; mkdir -p results; echo "day 1, total $(cut -c1 answers)" > results/total'
  expect_needed answers
done

begin "a file that differs from a sensitive one in its date isn't sensitive"
put names 'day 1, Ann'
put sample 'day 2, Ann'
study 0 --stdout -s names --varies 'day #' -- cut -c1-8 sample
expect_needed sample
