#!/bin/sh
# Runs groups that blend keys, whose fractions have thousands of digits. Each limit is between three
# and four times what the run needs. slow/blend.sh has larger ones.
set -eu
. "$(dirname "$0")/blend_helpers"

blend 60 300
expect_output 32 '2471873166 246981' --csv
expect_output 32 '3058939503 63955719'

drawn 40 800 5 0
expect_output 60 '913151189 438461' --csv
drawn 70 500 3 1
expect_output 40 '590543598 483491' --csv
