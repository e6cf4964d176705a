#!/bin/sh
# Tests the output and exit codes of the built program, $PROGRAM. It runs in an empty folder.
set -eu

# Runs a command, saves what it prints in the files out and err, and checks its exit code.
expect_exit() {
  expected_code=$1
  shift
  code=0
  "$@" > out 2> err || code=$?
  if [ "$code" != "$expected_code" ]; then
    echo "$*: expected exit code $expected_code, but got $code: $(cat err)"
    exit 1
  fi
}

expect_text() {
  grep -qF -- "$2" "$1" || { echo "expected '$2' in $1, but got: $(cat "$1")"; exit 1; }
}

printf 'salt 80\nroad Elm Yard Mill 500 1\ndepot Yard\ntruck Ada 600\n' > elm.map
expect_exit 0 "$PROGRAM" check elm.map
expect_text out '2 lanes (0 wide), 1 depot, 1 truck'

expect_exit 2 "$PROGRAM" check missing
expect_text err 'no such file or folder'

# Complaints and orders can share a file, and neither overwrites the other.
printf 'Zed ping\nAda ready Yard 600\n' > reports
expect_exit 1 sh -c '"$PROGRAM" dispatch elm.map < reports 2>&1'
expect_text out 'plow: ignored line 1: the map has no such truck'
expect_text out 'Ada job from Yard: plow Elm to Mill, plow Elm to Yard'

expect_exit 0 "$PROGRAM" --help
expect_text out usage
