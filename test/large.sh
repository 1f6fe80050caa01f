#!/bin/sh
# Runs large groups through the built program, $PROGRAM, and checks answers that are known by hand.
set -eu
. "$(dirname "$0")/helpers"

# A chain of 50,000 pools, which mustn't need a deep stack or a square matrix.
awk 'BEGIN {
  print "company UK\npool P50000\nrule last: 100% of P50000 to UK plus 5%"
  for (i = 1; i < 50000; i++) print "pool P" i "\nrule r" i ": 100% of P" i " to P" i + 1
}' > chain
expect_exit 0 "$PROGRAM" chain
expect_line out '^50,000 of 50,000 costs accepted, 0 errors, 0 warnings$'
expect_same "$(grep -c '^  UK  *100.0000%  *105.0000%  1$' out)" 50000

# The same, closed into a circle with no exit. All of its rules are named.
sed 's/to UK plus 5%/to P1/' chain > trap
expect_exit 1 "$PROGRAM" trap
expect_line out '^0 of 50,000 costs accepted, 1 error, 0 warnings$'
expect_same "$(grep -c '^  line ' out)" 50000

# 50 pools that each charge 1% to all 50, and half to a company of their own. Each pool is then
# passed 1/50 of a unit in all, so its own company bears 1/2 + 1/100 of its cost.
all_to_all() {
  awk -v markup="$1" 'BEGIN {
    for (i = 1; i <= 50; i++) {
      print "pool P" i "\ncompany C" i "\nrule out" i ": 50% of P" i " to C" i
      for (j = 1; j <= 50; j++) print "rule r" i "-" j ": 1% of P" i " to P" j " plus " markup
    }
  }' > circle
}

all_to_all 99.9999999999999999999%
expect_exit 0 "$PROGRAM" circle
expect_line out '^50 of 50 costs accepted'
expect_same "$(grep -c '  51/100$' out)" 50
expect_same "$(grep -c '  1/100$' out)" 2450

# With the markup larger by too little for a float to hold, everything comes back.
all_to_all 100%
expect_exit 1 "$PROGRAM" circle
expect_line out 'error: runaway circle'
expect_line out '^0 of 50 costs accepted, 1 error'

# 40 pools and 100 companies in one key, whose weights divide badly, and the same rules written out.
headcount() {
  awk -v by_key="$1" 'BEGIN {
    for (i = 1; i <= 140; i++) {
      tenths[i] = i * i * 37 % 1009 + 1
      total += tenths[i]
      print (i <= 40 ? "pool" : "company") " A" i
      if (by_key) print "key headcount: A" i " " tenths[i] / 10
    }
    for (i = 1; i <= 40; i++) {
      if (by_key) print "rule r" i ": 100% of A" i " by headcount except A140 plus 5%"
      else for (j = 1; j < 140; j++) if (j != i) {
        share = tenths[j] "/" total - tenths[i] - tenths[140]
        print "rule r" i "-" j ": " share " of A" i " to A" j " plus 5%"
      }
    }
  }' > group
  expect_exit 0 "$PROGRAM" group
  expect_line out '^40 of 40 costs accepted, 0 errors, 40 warnings$'
}

headcount 0
sed '/: warning: /,$d' out > written_out
headcount 1
sed '/: warning: /,$d' out | cmp - written_out

# Two rules by a key of 100,000 companies, which all share one warning.
awk 'BEGIN {
  print "pool IT\nrule a: 50% of IT by sites\nrule b: 50% of IT by sites"
  for (i = 1; i <= 100000; i++) print "company C" i "\nkey sites: C" i " 2.5"
}' > wide
expect_exit 0 "$PROGRAM" --splits wide
expect_line out '^1 of 1 cost accepted, 0 errors, 1 warning$'
expect_same "$(grep -c ' 2.5  *0.0005%  1/200000$' out)" 200000
expect_same "$(grep -c '  1/100000$' out)" 100000

# Each of those shares is nearest to 0.00, but the ledger still has to spread the whole cost.
expect_exit 0 "$PROGRAM" --csv wide
awk 'BEGIN {
  print "cost,company,percent"
  for (i = 1; i <= 100000; i++) print "IT,C" i "," (i <= 10000 ? "0.01" : "0.00")
}' | cmp - out
"$PROGRAM" wide | sed -n '/: warning: /,$p' | cmp - err

# The 40 costs that divide badly, whose fractions are hundreds of digits long, each total 100.00.
expect_exit 0 "$PROGRAM" --csv group
awk -F, 'NR > 1 { sub(/\./, "", $3); total[$1] += $3 }
  END { for (cost in total) print total[cost] }' out > totals
expect_same "$(grep -c '^10000$' totals)" 40
