#!/bin/sh
# Tests the output and exit codes of the built program, $PROGRAM. It runs in an empty folder.
set -eu

# Runs a command, saves what it prints in the files out and err, and checks its exit code.
expect_exit() {
  expected_code=$1
  shift
  code=0
  "$@" > out 2> err || code=$?
  if [ "$code" != "$expected_code" ]; then
    echo "$*: expected exit code $expected_code, but got $code: $(cat err)"
    exit 1
  fi
}

expect_text() {
  grep -qF -- "$2" "$1" || { echo "expected '$2' in $1, but got: $(cat "$1")"; exit 1; }
}

printf 'label,x,y\nA,0,0\nB,700,0\nC,0,500\n' > layout
printf 'plate,label,x,y\nK,A,0.1,0\nK,B,700.1,0\nK,C,0.1,500\n' > marks
expect_exit 0 "$PROGRAM" marks layout
expect_text out 'shift x  -100 µm'

head -n 3 marks > two
expect_exit 1 "$PROGRAM" two layout
expect_text out 'K: unsolvable'

expect_exit 2 "$PROGRAM" missing layout
expect_text err 'no such file or folder'

if [ -w /dev/full ]; then
  expect_exit 3 sh -c '"$PROGRAM" marks layout > /dev/full'
  expect_text err 'the output is incomplete'
fi

expect_exit 0 "$PROGRAM" --help
expect_text out usage
