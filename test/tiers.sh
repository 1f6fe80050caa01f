#!/bin/sh
# Runs groups in tiers through the built program, $PROGRAM. The order of their lines mustn't matter.
set -eu
. "$(dirname "$0")/helpers"

# Each run needs a second or two, and a bad order of elimination needs minutes.
limit_seconds 30

# S service pools charge F divisions, each of which charges F departments, each of which charges F
# cost centres. Those charge 1% back to each service pool, and the rest to one of C companies.
tiers() {
  awk -v F="$1" -v S="$2" -v C="$3" 'BEGIN {
    for (c = 0; c < C; c++) print "company C" c
    for (s = 1; s <= S; s++) print "pool S" s "\nrule s" s ": 100% of S" s " by k0"
    for (i = 1; i <= F + F*F + F*F*F; i++) {
      print "pool P" i "\nkey k" int((i - 1) / F) ": P" i " " (i * i * 37 % 199 + 5)
      if (i <= F + F*F) { print "rule p" i ": 100% of P" i " by k" i; continue }
      print "rule p" i ": " 100 - S "% of P" i " to C" i % C
      for (s = 1; s <= S; s++) print "rule p" i "-" s ": 1% of P" i " to S" s
    }
  }'
}

# Sorts the lines by an expression of their number, NR.
reorder() { awk "{ print $1, \$0 }" | sort -n | cut -d ' ' -f 2-; }

tiers 7 8 2 > group
expect_exit 0 "$PROGRAM" --csv group
expect_same "$(cksum < out)" '2138278204 10826'

tiers 8 8 40 > top_down
for order in NR -NR 'NR * 7919 % 10007'; do
  reorder "$order" < top_down > group
  expect_exit 0 "$PROGRAM" --csv group
  expect_same "$(LC_ALL=C sort out | cksum)" '785360738 321464'
  expect_exit 0 "$PROGRAM" group
  expect_same "$(tail -n 1 out)" '592 of 592 costs accepted, 0 errors, 0 warnings'

  sed 's/p300: 92%/p300: 91%/' group > mistyped
  expect_exit 1 "$PROGRAM" - < mistyped
  expect_same "$(tail -n 1 out)" '0 of 592 costs accepted, 1 error, 0 warnings'
done

tiers 10 10 40 > group
expect_exit 0 "$PROGRAM" --csv group
expect_same "$(LC_ALL=C sort out | cksum)" '170521627 616855'
