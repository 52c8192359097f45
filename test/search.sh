#!/bin/sh
# Which files are found to be needed, and why.
set -e
. "$(dirname "$0")/helpers.sh"

begin "a quiet fallback is caught, and a needed sensitive file is flagged"
put run.sh '#!/bin/sh
set -e
weight=$(cat weight.txt || echo 1)
count=$(wc -l < private/answers.csv)
echo "total $((weight * count))" > results/total.txt'
chmod +x survey/run.sh
put weight.txt 7
put private/answers.csv Ann,4
put private/phones.csv 555
put notes/todo.txt lunch
put results/total.txt 'total 6'
study 3 -o results/ --stale total.txt -s private/ --save share -- ./run.sh
expect_needed private/answers.csv results/ run.sh weight.txt
expect_text out 'results/total.txt, line 1: "total 7\n" became "total 1\n"'
expect_text out 'private/answers.csv (6 B, SENSITIVE)'
[ "$(paste -sd ' ' share/files.txt)" = 'private/answers.csv run.sh weight.txt' ] || fail "wrong list"
[ "$(find share/files -type f | wc -l)" = 3 ] || fail "other files were saved"
(cd share/files && ./run.sh)
expect_text share/files/results/total.txt 'total 7'

begin "a public stand-in is preferred to a sensitive file, even if it's larger"
put private/rows 'Ann'
put public/rows 'respondent 1'
study 0 --stdout -s private -- sh -c 'if [ -d private ]; then wc -l < private/rows; else wc -l < public/rows; fi'
expect_needed public/rows
expect_section 'Sensitive, and not' private/

begin "sensitive files are withheld first and together, and then the largest"
mkdir logs
put large '4 and a long, long tail'
put names Ann
put phones 5
put small 45678
study 3 --stdout -s names -s phones --writable logs -- sh -c "echo * >> '$PWD/logs/staged'; wc large names phones small"
withheld=$(while read -r staged; do
  for name in large names phones small; do echo "$staged" | grep -q $name || printf %.1s $name; done
  echo
done < logs/staged | grep . | head -n 6 | paste -sd ' ')
[ "$withheld" = 'np n p ls l s' ] || fail "they were withheld in the order $withheld"

begin "a sensitive file isn't needed just because its folder has to exist"
put data/names.sav Ann
study 0 --stdout -s '*.sav' -- sh -c 'cd data'
expect_needed data/

begin "a file's reason is its own absence, and not its folder's"
put data/weight 7
study 0 -o total -- sh -ec 'cd data; echo "total $(cat weight || echo 1)" > total'
expect_needed data/weight
expect_text out 'became "total 1\n"'

begin "a small stand-in is preferred to a large file"
put full '4 and much else'
put extract 4
study 0 --stdout --input extract -- sh -c 'cut -c1 full || cut -c1 extract'
expect_needed extract

begin "a sensitive file's folder is reported as needed, and the file as not"
put data/names.sav Ann
study 0 -o total -s '*.sav' -- sh -c '[ -d data ] || exit 7; echo 4 > total'
expect_report <<'END'
Reproduced 1 output in a fresh folder with 0 of 1 file (0 B of 4 B), after 6 runs.

Needed, with what happened when each was withheld:
  data/ (folder)
    The analysis exited with code 7.

Sensitive, and not needed:
  data/names.sav
END

begin "of two files that an analysis would read in turn, the one that isn't sensitive stays"
put names '4 Ann'
put public '4 respondent 1'
study 0 -o total -s names -- sh -c '
  for f in names public; do [ ! -e $f ] || exec cut -c1 $f > total; done; exit 7'
expect_report <<'END'
Reproduced 1 output in a fresh folder with 1 of 2 files (15 B of 21 B), after 6 runs.

Needed, with what happened when each was withheld:
  public (15 B)
    The analysis exited with code 7.

Sensitive, and not needed:
  names
END

begin "a fallback that writes another output is evidence too"
put answers '4 from the survey'
study 0 -o 'total*' -- sh -c '
  if [ -e answers ]; then cut -c1 answers > total; else echo 0 > total.default; fi'
expect_report <<'END'
Reproduced 1 output in a fresh folder with 1 of 1 file (18 B of 18 B), after 5 runs.

Needed, with what happened when each was withheld:
  answers (18 B)
    The analysis reported success, but its outputs changed.
      total wasn't written
      total.default is new
END
