#!/bin/sh
# Files that can't be read, and folders that can't be written to.
set -e
. "$(dirname "$0")/helpers.sh"
bind_by_modes

begin "what can't be read is named, and isn't staged"
put answers 4
put locked 1
put vault/names Ann
chmod 000 survey/locked survey/vault
study 0 --stdout -- sh -ec '[ ! -e locked ]; [ ! -e vault ]; wc answers'
expect_needed answers
expect_section 'Left out as unreadable' 'locked vault'
study 1 --stdout -- cat locked
expect_text err 'the reference run failed'

begin "a folder that can be listed but not entered doesn't stop the study"
put answers 4
put shelf/names Ann
put shelf/box/phones 555
chmod 444 survey/shelf
study 0 --stdout -- wc answers
expect_needed answers
expect_section 'Left out as unreadable' 'shelf/box shelf/names'

begin "a link into a folder that can't be read doesn't stop the study"
put answers 4
put vault/names Ann
ln -s vault/names survey/names
chmod 000 survey/vault
study 0 --stdout -s names -- wc answers
expect_needed answers

begin "a read-only project can be studied and saved"
put data/answers 4
put results/count 9
chmod -R a-w survey
study 0 -o results --stale count --save share -- sh -c 'wc data/answers > results/count'
expect_needed data/answers results/
[ "$(stat -c %a share/files/data/answers)" = "$(stat -c %a survey/data/answers)" ] || fail "wrong mode"

begin "folders that the analysis locks are still compared, and removed"
put answers 4
for mode in 555 000; do
  study 0 -o results -- sh -ec "
    mkdir -p results/deep \"\$TMPDIR/cache\"
    cp answers \"\$TMPDIR/cache\"
    wc answers > results/deep/count || true
    chmod $mode results/deep results \"\$TMPDIR/cache\" \"\$PWD\" \"\${PWD%/*}\""
  expect_needed answers
done

begin "an output that can't be read doesn't count as reproduced"
put answers 4
study 1 --stdout -o total -- sh -c 'wc answers > total; chmod 000 total'
expect_text err 'total'

begin "an old output that can't be read has to be called stale, unless it's empty"
put answers 4
put results/vault/total 3
put results/total 3
: > survey/results/.gitkeep
chmod 000 survey/results/vault survey/results/total survey/results/.gitkeep
study 1 -o results -- sh -c 'wc answers > results/total'
expect_section 'only-needed: ' "results/total can't be compared results/vault can't be compared" err
study 0 -o results --stale total --stale vault/ -- sh -c 'wc answers > results/total'

begin "an ignored output needn't be readable, old or new"
put answers 4
put results/vault/run.log 'took 3 s'
put results/run.log 'took 3 s'
chmod 000 survey/results/vault survey/results/run.log
study 0 -o results --ignore run.log --ignore vault/ -- sh -c '
  wc answers > results/total; date > results/run.log; chmod 000 results/run.log'
expect_section 'Not compared' results/run.log

begin "what --keep covers but can't read is named, and so is each folder that may hide more"
put answers 4
put README.md 'Run it with sh.'
put locked.md 1
put docs/codebook 'score: 1 to 5'
put wave/docs/codebook 'score: 1 to 7'
vaults=$(seq -s ' ' -f vault%02g 11)
for vault in $vaults; do put $vault/notes.md 2; done
chmod 000 survey/locked.md survey/wave/docs survey/vault*
study 0 --stdout --keep '*.md' --keep docs/ -- wc answers
expect_section 'NOT KEPT' 'locked.md (unreadable, or not a file) wave/docs (unreadable, or not a file)'
expect_section 'Left out as unreadable' "locked.md $vaults wave/docs"
study 0 --stdout -- wc answers
expect_line out '  and 3 more'
study 2 --stdout --keep locked.md -- wc answers
expect_text err "--keep 'locked.md' covers no readable file"

begin "nothing is run if the result couldn't be saved"
mkdir shelf
chmod 555 shelf
study 1 --stdout --save shelf/share -- true
[ "$(count_runs)" = 0 ] || fail "the analysis was run"
