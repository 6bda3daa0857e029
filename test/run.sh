#!/bin/sh
# Tests the output and exit codes of the built program, $PROGRAM. It runs in an empty folder.
set -eu

# Runs a command, saves what it prints in the files out and err, and checks its exit code.
expect_exit() {
  expected_code=$1
  shift
  code=0
  "$@" > out 2> err || code=$?
  if [ "$code" != "$expected_code" ]; then
    echo "$*: expected exit code $expected_code, but got $code: $(cat err)"
    exit 1
  fi
}

expect_text() {
  grep -qF -- "$2" "$1" || { echo "expected '$2' in $1, but got: $(cat "$1")"; exit 1; }
}

echo 'P2 2 1 999 100 0' > floor
echo 'P2 2 1 999 300 300' > ceiling
echo '[{"name": "scout", "width": 1, "height": 72, "step": 18, "jump": 45}]' > cast
expect_exit 1 "$PROGRAM" floor ceiling cast --start 0,0
expect_text out 'drop east 1'

# A pipe can only be read once, from start to end.
mkfifo pipe
printf 'P5 2 1 255\n\144\000' > pipe &
expect_exit 1 "$PROGRAM" pipe ceiling cast --start 0,0
expect_text out 'drop east 1'

expect_exit 2 "$PROGRAM" missing ceiling cast --start 0,0
expect_text err 'no such file or folder'

# This file is half the size that its header says, and larger than any memory. It takes no disk.
printf 'P5 1048576 1048576 65535\n' > cut
truncate -s 1T cut
expect_exit 2 timeout 10 "$PROGRAM" cut ceiling cast --start 0,0
expect_text err 'fewer samples than its header says'
rm cut

expect_exit 0 "$PROGRAM" --help
expect_text out usage
