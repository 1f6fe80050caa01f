#!/bin/sh
# Tests the output and exit codes of the built program, $PROGRAM. It runs in an empty folder.
set -eu

# Runs a command, saves what it prints in the files out and err, and checks its exit code.
expect_exit() {
  expected_code=$1
  shift
  code=0
  "$@" > out 2> err || code=$?
  if [ "$code" != "$expected_code" ]; then
    echo "$*: expected exit code $expected_code, but got $code: $(cat err)"
    exit 1
  fi
}

expect_text() {
  grep -qF -- "$2" "$1" || { echo "expected '$2' in $1, but got: $(cat "$1")"; exit 1; }
}

printf 'company UK\npool IT\nrule all: 100%% of IT to UK\n' > sound
expect_exit 0 "$PROGRAM" sound
expect_text out '1 of 1 cost accepted'

sed 's/100/99/' sound > leaky
expect_exit 1 "$PROGRAM" - < leaky
expect_text out '-:3: error: leak'

expect_exit 1 "$PROGRAM" --csv leaky
echo cost,company,percent | cmp - out
expect_text err 'leaky:3: error: leak'

expect_exit 2 "$PROGRAM" missing
expect_text err 'no such file or folder'

# A report that couldn't be written mustn't look like a pass.
if [ -w /dev/full ]; then
  expect_exit 3 sh -c '"$PROGRAM" sound > /dev/full'
  expect_text err 'the report is incomplete'
  expect_exit 3 sh -c '"$PROGRAM" --csv sound > /dev/full'
  expect_text err 'the report is incomplete'
  expect_exit 0 sh -c '"$PROGRAM" --csv sound 2> /dev/full'
  expect_text out IT,UK,100.00
fi

expect_exit 0 "$PROGRAM" --help
expect_text out usage
expect_text out 'key headcount:'
expect_text out --splits
expect_text out '--csv group.rules'
