# Shared by the scripts here, which try the built $PROGRAM on real analyses.
set -eu
top=$PWD
tests=$(cd "$(dirname "$0")" && pwd)

# The scripts run side by side. One that has to be alone can make this lock exclusive.
exec 9< "$(dirname "$0")"
flock --shared 9

# Starts a case in a folder of its own, with an empty project in ./survey.
begin() {
  case_name=$1
  cd "$(mktemp -d "$top/case.XXXXXX")"
  mkdir survey scratch
  export TMPDIR="$PWD/scratch"
}

fail() {
  echo "$case_name: $1"
  cat out err
  exit 1
}

skip() {
  echo "$1" > "$SKIP_FILE"
  exit 0
}

# put PATH TEXT writes a line to a file of the project.
put() {
  mkdir -p "$(dirname "survey/$1")"
  printf '%s\n' "$2" > "survey/$1"
}

project_state() {
  find survey -printf '%p %y %m %s %T@ %C@ %l\n' | LC_ALL=C sort
}

# run_tool CODE ARGUMENTS runs the tool on the project, and checks its exit code and its cleanup.
run_tool() {
  expected_code=$1
  shift
  code=0
  "$PROGRAM" survey "$@" > out 2> err || code=$?
  [ "$code" = "$expected_code" ] || fail "expected exit code $expected_code, but got $code"
  [ -z "$(ls -A scratch)" ] || fail "staged files were left behind"
}

# The same, and the project has to be left as it was.
study() {
  project_state > before
  run_tool "$@"
  project_state | cmp -s before - || fail "the project was changed"
}

expect_text() {
  grep -qF -- "$2" "$1" || fail "expected '$2' in $1"
}

expect_line() {
  grep -qxF -- "$2" "$1" || fail "expected the line '$2' in $1"
}

# section HEADING [FILE] prints the lines below each heading that begins so, by default in the report.
section() {
  sed -n "/^$1/,/^\$/s/^  //p" "${2:-out}"
}

# without_section HEADING prints the rest of the report.
without_section() {
  sed "/^$1/,/^\$/d" out
}

# expect_section HEADING LINES [FILE] checks those lines, joined by spaces.
expect_section() {
  listed=$(section "$1" "${3:-out}" | paste -sd ' ')
  [ "$listed" = "$2" ] || fail "expected '$2' below '$1', but got '$listed'"
}

expect_needed() {
  needed=$(section 'Needed, ' | sed -n 's/^\([^ ].*\) (.*)$/\1/p' | paste -sd ' ')
  [ "$needed" = "$*" ] || fail "expected to need '$*', but got '$needed'"
}

# The report's headings have to be those on standard input, in that order.
expect_headings() {
  [ "$(without_section Reproduced | grep '^[^ ]')" = "$(cat)" ] || fail "the headings are wrong"
}

# hash_of TEXT prints its SHA-256. In TEXT, \n is a line feed.
hash_of() {
  printf %b "$1" | sha256sum | cut -c-64
}

# expect_report [OUTPUT TEXT] checks that the whole report is what's on standard input, and then the
# hash of its one output. By default that's a total of 4.
expect_report() {
  { cat; printf '\nThe outputs, by SHA-256:\n  %s  %s\n' "$(hash_of "${2:-4\n}")" "${1:-total}"; } \
    | diff - out || fail "the report is wrong"
}

# expect_message LINE checks that the tool printed nothing else, so it ran nothing.
expect_message() {
  [ ! -s out ] && [ "$(cat err)" = "only-needed: $1" ] || fail "expected just the message '$1'"
}

expect_only_progress() {
  ! grep -v '^run ' err || fail "more than progress was printed"
}

count_runs() {
  grep -c '^run ' err
}

# build NAME FLAGS compiles programs/NAME.c to ./NAME.
build() {
  ${CC:-cc} -o "$@" "$tests/programs/$1.c"
}

# wrap_program WORDS has the tool started by that command from now on.
wrap_program() {
  wrapper=$(mktemp "$top/wrapper.XXXXXX")
  printf '#!/bin/sh\nexec %s"$@"\n' "$(printf '"%s" ' "$@" "$PROGRAM")" > "$wrapper"
  chmod +x "$wrapper"
  export PROGRAM="$wrapper"
}

# Modes don't bind root, until it gives up the capabilities that override them.
mode_binder=
if [ "$(id -u)" = 0 ]; then
  mode_binder='setpriv --inh-caps=-all --bounding-set=-dac_override,-dac_read_search,-fowner'
fi

# bound_by_modes COMMAND runs it so that files' modes apply to it, even as root.
bound_by_modes() {
  $mode_binder "$@"
}

# Has the tool run in that way from now on.
bind_by_modes() {
  bound_by_modes true || skip "setpriv can't make modes bind root here"
  wrap_program $mode_binder

  # For anyone but root, the folders have to be opened again before they can be removed.
  trap 'chmod -R u+rwx "$top"' EXIT
}

# For a script that tries what only the veil gives. The kernel is asked here too, and not the tool.
skip_without_veil() {
  build can-trace
  [ "$(uname -m)" = x86_64 ] && ./can-trace || skip "this machine isn't x86-64, or doesn't allow ptrace"
}

# The kernel is asked directly. If the tool were, a slip in its own check would skip every script.
build landlock-version
landlock_version=$(./landlock-version)
if [ "$landlock_version" -lt 3 ]; then
  begin "without Landlock, the tool refuses"
  study 1 --stdout -- true
  expect_text err 'takes Linux 6.2'
  skip 'this kernel has no Landlock'
fi
