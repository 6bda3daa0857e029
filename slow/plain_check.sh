#!/bin/sh
# Runs the cell-by-cell check on the level whose digests test/same_answers.py keeps, to show that
# they're the digests of right answers: sh slow/plain_check.sh PROGRAM
set -eu
PROGRAM=$(realpath "$1")
export PROGRAM
check=$(realpath "$(dirname "$0")/../test/plain_check.py")
folder=$(mktemp -d)
trap 'rm -rf "$folder"' EXIT
cd "$folder"
python3 "$check" 2100
