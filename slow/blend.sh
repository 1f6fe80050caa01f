#!/bin/sh
# The groups that are too large for test/blend.sh. Run it in an empty folder, with the built
# program's path in PROGRAM.
set -eu
. "$(dirname "$0")/../test/blend_helpers"

blend 60 1000
expect_output 75 '3345884557 832341' --csv
drawn 80 600 2 0
expect_output 90 '2992065761 665101' --csv
