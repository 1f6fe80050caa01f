#!/bin/sh
# Runs groups that blend keys, whose fractions have thousands of digits. Each limit is at least three
# times what the run needs. slow/blend.sh has larger ones.
set -eu
. "$(dirname "$0")/helpers"
. "$(dirname "$0")/blend_groups"

blend 60 300
limit_yardsticks 32
expect_exit 0 "$PROGRAM" --csv - < group
expect_same "$(cksum < out)" '2471873166 246981'

limit_yardsticks 32
expect_exit 0 "$PROGRAM" - < group
expect_same "$(cksum < out)" '3058939503 63955719'

drawn 40 800 5 0
limit_yardsticks 60
expect_exit 0 "$PROGRAM" --csv - < group
expect_same "$(cksum < out)" '913151189 438461'

drawn 70 500 3 1
limit_yardsticks 40
expect_exit 0 "$PROGRAM" --csv - < group
expect_same "$(cksum < out)" '590543598 483491'
