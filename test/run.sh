#!/bin/sh
# Tests the output and exit codes of the built program, $PROGRAM.
set -eu
. "$(dirname "$0")/helpers"

printf 'company UK\npool IT\nrule all: 100%% of IT to UK\n' > sound
expect_exit 0 "$PROGRAM" sound
expect_line out '1 of 1 cost accepted'

sed 's/100/99/' sound > leaky
expect_exit 1 "$PROGRAM" - < leaky
expect_line out '-:3: error: leak'

expect_exit 1 "$PROGRAM" --csv leaky
echo cost,company,percent | cmp - out
expect_line err 'leaky:3: error: leak'

expect_exit 2 "$PROGRAM" missing
expect_line err 'no such file or folder'

# A report that couldn't be written mustn't look like a pass.
if [ -w /dev/full ]; then
  expect_exit 3 sh -c '"$PROGRAM" sound > /dev/full'
  expect_line err 'the report is incomplete'
  expect_exit 3 sh -c '"$PROGRAM" --csv sound > /dev/full'
  expect_line err 'the report is incomplete'
  expect_exit 0 sh -c '"$PROGRAM" --csv sound 2> /dev/full'
  expect_line out '^IT,UK,100\.00$'
fi

expect_exit 0 "$PROGRAM" --help
expect_line out usage
expect_line out 'key headcount:'
expect_line out --splits
expect_line out '--csv group\.rules'
