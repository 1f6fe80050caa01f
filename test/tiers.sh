#!/bin/sh
# Runs groups in tiers through the built program, $PROGRAM. The order of their lines mustn't matter.
set -eu

# Each run needs a second or two, and a bad order of elimination needs minutes.
ulimit -t 30

# S service pools charge F divisions, each of which charges F departments, each of which charges F
# cost centres. Those charge 1% back to each service pool, and the rest to one of C companies.
tiers() {
  awk -v F="$1" -v S="$2" -v C="$3" 'BEGIN {
    for (c = 0; c < C; c++) print "company C" c
    for (s = 1; s <= S; s++) print "pool S" s "\nrule s" s ": 100% of S" s " by k0"
    for (i = 1; i <= F + F*F + F*F*F; i++) {
      print "pool P" i "\nkey k" int((i - 1) / F) ": P" i " " (i * i * 37 % 199 + 5)
      if (i <= F + F*F) { print "rule p" i ": 100% of P" i " by k" i; continue }
      print "rule p" i ": " 100 - S "% of P" i " to C" i % C
      for (s = 1; s <= S; s++) print "rule p" i "-" s ": 1% of P" i " to S" s
    }
  }'
}

# Sorts the lines by an expression of their number, NR.
reorder() { awk "{ print $1, \$0 }" | sort -n | cut -d ' ' -f 2-; }

expect_same() { [ "$1" = "$2" ] || { echo "expected '$2', but got '$1'"; exit 1; }; }

# The checksums are of the rows that the program gave before it was made quicker.
tiers 7 8 2 > group
"$PROGRAM" --csv group > out 2> err
expect_same "$(cksum < out)" '2138278204 10826'

tiers 8 8 40 > top_down
for order in NR -NR 'NR * 7919 % 10007'; do
  reorder "$order" < top_down > group
  "$PROGRAM" --csv group > out 2> err
  expect_same "$(LC_ALL=C sort out | cksum)" '785360738 321464'
  "$PROGRAM" group > out
  expect_same "$(tail -n 1 out)" '592 of 592 costs accepted, 0 errors, 0 warnings'

  code=0
  sed 's/p300: 92%/p300: 91%/' group | "$PROGRAM" - > out || code=$?
  expect_same "$code: $(tail -n 1 out)" '1: 0 of 592 costs accepted, 1 error, 0 warnings'
done

tiers 10 10 40 > group
"$PROGRAM" --csv group > out 2> err
expect_same "$(LC_ALL=C sort out | cksum)" '170521627 616855'
