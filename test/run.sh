#!/bin/sh
# Tests the output and exit codes of the built program, $PROGRAM. It runs in an empty folder.
set -eu

# Runs a command, saves what it prints in the files out and err, and checks its exit code.
expect_exit() {
  expected_code=$1
  shift
  code=0
  "$@" > out 2> err || code=$?
  if [ "$code" != "$expected_code" ]; then
    echo "$*: expected exit code $expected_code, but got $code: $(cat err)"
    exit 1
  fi
}

expect_text() {
  grep -qF -- "$2" "$1" || { echo "expected '$2' in $1, but got: $(cat "$1")"; exit 1; }
}

printf 'Ravi (m)\n' > list
expect_exit 0 "$PROGRAM" list --out tree.ged
expect_text tree.ged '1 NAME Ravi'

ln -s list link
expect_exit 2 "$PROGRAM" list --out link
expect_text list 'Ravi (m)'

expect_exit 3 "$PROGRAM" list --out missing/tree.ged
expect_text err "the tree couldn't be written"

# Standard error is open only for reading, so the report can't be printed.
printf "Ravi (m)\nAnil: Ravi's eldest son\n" > ranked
expect_exit 3 sh -c '"$PROGRAM" ranked --out ranked.ged 2< /dev/null'
expect_text ranked.ged '1 NAME Anil'

expect_exit 2 "$PROGRAM" missing
expect_text err 'no such file or folder'

expect_exit 0 "$PROGRAM" --help
expect_text out usage
