#!/bin/sh
# Tests the output and exit codes of the built program, $PROGRAM. It runs in an empty folder.
set -eu

# Runs a command, saves what it prints in the files out and err, and checks its exit code.
expect_exit() {
  expected_code=$1
  shift
  code=0
  "$@" > out 2> err || code=$?
  if [ "$code" != "$expected_code" ]; then
    echo "$*: expected exit code $expected_code, but got $code: $(cat err)"
    exit 1
  fi
}

expect_text() {
  grep -qF -- "$2" "$1" || { echo "expected '$2' in $1, but got: $(cat "$1")"; exit 1; }
}

printf 'cut a b\nheal a b\n' > story
expect_exit 0 "$PROGRAM" play story
expect_text out 'b: is in sync, in generation g2a'

expect_exit 2 "$PROGRAM" play missing
expect_text err 'no such file or folder'

expect_exit 0 "$PROGRAM" --help
expect_text out usage

# Whatever a run prints, it says so and exits with 3 if that can't be written.
expect_loss_reported() {
  expect_exit 0 "$PROGRAM" "$@"
  test -s out
  for sink in '> /dev/full' '>&-'; do
    expect_exit 3 sh -c "\"\$PROGRAM\" \"\$@\" $sink" sh "$@"
    expect_text err 'the output is incomplete'
  done
}

for command in '' play random; do
  expect_loss_reported $command --help
  expect_loss_reported --blocks 4 $command -h
  expect_loss_reported help $command
done

expect_loss_reported play story
expect_loss_reported random --steps 2000
