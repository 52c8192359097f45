#!/bin/sh
# On a machine that doesn't allow ptrace, the tool warns and goes on with Landlock alone.
set -e
. "$(dirname "$0")/helpers.sh"

build forbid-ptrace
wrap_program "$top/forbid-ptrace"

begin "the warning comes once, before the first run, and not with --unfenced"
put answers 4
study 0 --stdout -- wc answers
expect_needed answers
head -n 1 err | grep -q "^only-needed: warning: this machine can't hide the project" || fail "no warning"
[ "$(grep -c warning out err | paste -sd ' ')" = 'out:0 err:1' ] || fail "it's repeated"
study 0 --stdout --unfenced -- wc answers
expect_only_progress

begin "a withheld file can't be read from the original, even through a link"
put answers 4
ln -s survey shortcut
for folder in survey shortcut; do
  study 1 --stdout -- cat "$PWD/$folder/answers"
  expect_text err 'Permission denied'
done

begin "a change that the fence can't prevent stops the study"
put answers 4
run_tool 1 --stdout -- chmod 600 "$PWD/survey/answers"
expect_text err 'the project changed'
run_tool 1 --stdout --unfenced -- touch "$PWD/survey/new"
expect_text err 'the project changed'

begin "so does a change to a folder's own mode or time"
put private/names Ann
chmod 700 survey/private
run_tool 1 --stdout -- chmod 777 "$PWD/survey/private"
expect_text err 'the project changed'
expect_line err '  private'
run_tool 1 --stdout -- chmod 777 "$PWD/survey"
expect_line err '  .'
run_tool 1 --stdout -- touch -d 2020-01-01 "$PWD/survey/private"
expect_line err '  private'
run_tool 0 --stdout -- sh -c "wc private/names || chmod 755 '$PWD/survey/private'"
expect_section 'Changed in' private

# The rest of the fence holds as it does with the veil. These scripts take the lock themselves.
flock --unlock 9
for script in fence.sh leftovers.sh; do
  (cd "$(mktemp -d "$top/script.XXXXXX")" && sh "$tests/$script")
done
