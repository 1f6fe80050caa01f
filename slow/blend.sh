#!/bin/sh
# The groups that are too large for test/blend.sh. Run it in an empty folder, with the built
# program's path in PROGRAM.
set -eu
. "$(dirname "$0")/../test/helpers"
. "$(dirname "$0")/../test/blend_groups"

blend 60 1000
limit_yardsticks 75
expect_exit 0 "$PROGRAM" --csv - < group
expect_same "$(cksum < out)" '3345884557 832341'

drawn 80 600 2 0
limit_yardsticks 90
expect_exit 0 "$PROGRAM" --csv - < group
expect_same "$(cksum < out)" '2992065761 665101'
