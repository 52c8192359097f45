#!/bin/sh
# What an analysis can reach beyond its staged folder.
set -e
. "$(dirname "$0")/helpers.sh"

begin "an absolute path can't change the original"
put answers 4
put results/total 3
study 0 --stdout -- sh -c "
  ln '$PWD/survey/answers' alias && echo 5 > alias
  cd '$PWD/survey'
  echo 5 > results/total; echo 5 >> answers; echo 5 > new; truncate -s 0 answers
  mkdir folder; ln -s answers link; mv answers moved; rm -r results; mv ../survey ../gone
  echo done > /dev/null"

begin "the reference's outputs can't be read"
study 0 --stdout -- sh -c 'echo 4; cat ../../reference/* 2> /dev/null || true'

begin "a cache can't stand in for a withheld file"
put answers 4
mkdir home
study 0 --stdout --input answers -- sh -c "
  for cache in '$PWD/home' \"\$TMPDIR\" \"\$XDG_CACHE_HOME\"; do
    cat \"\$cache/answers\" && exit
  done
  cp answers '$PWD/home'; cp answers \"\$TMPDIR\" && cp answers \"\$XDG_CACHE_HOME\" && cat answers"
expect_needed answers

begin "another place can be made writable, but not the project"
mkdir logs
study 0 --stdout --writable logs -- sh -c "echo ran > '$PWD/logs/run'"
expect_text logs/run ran
study 2 --stdout --writable . -- true
study 2 --stdout --writable survey -- true

begin "a hard link in a writable place can't change the original"
mkdir logs
put history 'first run'
ln survey/history logs/run
study 2 --stdout --writable logs -- sh -c "echo ran >> '$PWD/logs/run'"
expect_line err "  $PWD/logs/run"

begin "whatever other name a writable place has for the project's file, that isn't changed"
put data/answers 4
for naming in 'ln survey/data/answers work/data' 'ln -s ../../survey/data/answers work/data' \
  'cp -al survey/data work' 'rmdir work/data; ln -s ../survey/data work' 'cp -a survey/data work'
do
  for place in work work/data work/data/answers; do
    rm -rf work
    mkdir -p work/data
    sh -ec "$naming"
    project_state > before
    code=0
    "$PROGRAM" survey --stdout --writable $place -- sh -c "echo 5 > '$PWD/work/data/answers'; true" \
      > out 2> err || code=$?
    project_state | cmp -s before - || fail "it was changed through $place, after $naming"
    case "$naming $place" in
      'ln survey'* | 'cp -al'* | 'ln -s'*answers | rmdir*' work work/'*) expected=2 ;;
      *) expected=0 ;;
    esac
    [ $code = $expected ] || fail "--writable $place ended with $code, after $naming"
  done
done

begin "two studies of one project don't disturb each other"
put a 1
put b 2
"$PROGRAM" survey --stdout -- sh -c 'sleep 0.1; wc a' > out.a 2> err &
"$PROGRAM" survey --stdout -- sh -c 'sleep 0.1; wc b' > out 2>> err || fail "the second failed"
wait $! || fail "the first failed"
expect_needed b
mv out.a out
expect_needed a

begin "a later change is reported, and stops the study if the file is still being tried"
put answers 4
run_tool 0 --stdout --unfenced -- sh -c "wc answers || touch '$PWD/survey/new'"
expect_text out 'Changed in the project during the search'
run_tool 1 --stdout --unfenced -- sh -c "wc answers || echo 5 > '$PWD/survey/answers'"
expect_text err 'the project changed'

begin "an old output that's removed during the search is only reported"
put answers 4
put total 3
run_tool 0 -o total --stale total --unfenced -- sh -c "wc answers > total || rm -f '$PWD/survey/total'"
expect_needed answers

begin "whatever happens to what isn't staged, the report only differs in naming it"
for victim in results/count results backup clutter link; do
  for change in : 'rm -r $1' 'rm -r $1; echo 5 > $1' 'rm -r $1; mkdir $1' 'rm -r $1; ln -s x $1'; do
    rm -r survey
    put answers 4
    put results/count 1
    put backup 1
    put clutter 'the first to go'
    ln -s "$PWD/census" survey/link
    run_tool 0 -o results -s clutter -s link --unfenced -- sh -c "
      mkdir -p results; wc -l < answers > results/count || { $change; false; } 2> /dev/null
    " sh "$PWD/survey/$victim"
    [ "$change" = : ] && { mv out undisturbed; continue; }
    section 'Changed in' | grep -q "^$victim" || fail "$victim isn't named"
    without_section 'Changed in' | cmp -s - undisturbed || fail "'$change' on $victim mattered"
  done
done
