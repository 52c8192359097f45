# Shared by the scripts here, which try the built $PROGRAM on real analyses.
set -eu
top=$PWD
tests=$(cd "$(dirname "$0")" && pwd)

# The scripts run side by side. One that has to be alone can make this lock exclusive.
exec 9< "$(dirname "$0")"
flock --shared 9

# Starts a case in a folder of its own, with an empty project in ./survey.
begin() {
  case_name=$1
  cd "$(mktemp -d "$top/case.XXXXXX")"
  mkdir survey scratch
  export TMPDIR="$PWD/scratch"
}

fail() {
  echo "$case_name: $1"
  cat out err
  exit 1
}

# put PATH TEXT writes a line to a file of the project.
put() {
  mkdir -p "$(dirname "survey/$1")"
  printf '%s\n' "$2" > "survey/$1"
}

project_state() {
  find survey -printf '%p %y %m %s %T@ %C@ %l\n' | LC_ALL=C sort
}

# run_tool CODE ARGUMENTS runs the tool on the project, and checks its exit code and its cleanup.
run_tool() {
  expected_code=$1
  shift
  code=0
  "$PROGRAM" survey "$@" > out 2> err || code=$?
  [ "$code" = "$expected_code" ] || fail "expected exit code $expected_code, but got $code"
  [ -z "$(ls -A scratch)" ] || fail "staged files were left behind"
}

# The same, and the project has to be left as it was.
study() {
  project_state > before
  run_tool "$@"
  project_state | cmp -s before - || fail "the project was changed"
}

expect_text() {
  grep -qF -- "$2" "$1" || fail "expected '$2' in $1"
}

expect_line() {
  grep -qxF -- "$2" "$1" || fail "expected the line '$2' in $1"
}

# expect_section HEADING LINES checks the lines below the heading that begins so in the report.
expect_section() {
  listed=$(sed -n "/^$1/,/^\$/s/^  //p" out | paste -sd ' ')
  [ "$listed" = "$2" ] || fail "expected '$2' below '$1', but got '$listed'"
}

expect_needed() {
  needed=$(sed -n '/^Needed, /,/^$/s/^  \([^ ].*\) (.*)$/\1/p' out | paste -sd ' ')
  [ "$needed" = "$*" ] || fail "expected to need '$*', but got '$needed'"
}

# Modes don't bind root, so there the tool runs without the capabilities that override them.
bind_by_modes() {
  if [ "$(id -u)" = 0 ]; then
    drop='setpriv --inh-caps=-all --bounding-set=-dac_override,-dac_read_search,-fowner'
    if ! $drop true; then
      echo "setpriv can't make modes bind root here" > "$SKIP_FILE"
      exit 0
    fi

    printf '#!/bin/sh\nexec %s "%s" "$@"\n' "$drop" "$PROGRAM" > bound-by-modes
    chmod +x bound-by-modes
    PROGRAM=$PWD/bound-by-modes
  fi

  # For anyone else, the folders have to be opened again before they can be removed.
  trap 'chmod -R u+rwx "$top"' EXIT
}

# For a script that tries what only the veil gives. The kernel is asked here too, and not the tool.
skip_without_veil() {
  ${CC:-cc} -x c -o "$top/can-trace" - <<'EOF'
#include <sys/ptrace.h>
int main(void) { return ptrace(PTRACE_TRACEME, 0, 0, 0) != 0; }
EOF
  if [ "$(uname -m)" != x86_64 ] || ! "$top/can-trace"; then
    echo "this machine isn't x86-64, or doesn't allow ptrace" > "$SKIP_FILE"
    exit 0
  fi
}

# The kernel is asked directly. If the tool were, a slip in its own check would skip every script.
${CC:-cc} -x c -o landlock-version - <<'EOF'
#include <stdio.h>
#include <sys/syscall.h>
#include <unistd.h>
int main(void) { printf("%ld\n", syscall(SYS_landlock_create_ruleset, NULL, 0, 1)); }
EOF
landlock_version=$(./landlock-version)
if [ "$landlock_version" -lt 3 ]; then
  begin "without Landlock, the tool refuses"
  study 1 --stdout -- true
  expect_text err 'takes Linux 6.2'
  echo 'this kernel has no Landlock' > "$SKIP_FILE"
  exit 0
fi
