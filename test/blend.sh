#!/bin/sh
# Runs groups that blend keys through the built program, $PROGRAM. Their fractions have thousands of
# digits. The checksums are of what the program printed before it was made quicker.
set -eu

# Gives the program so many seconds of the processors' time, which is about five times what it needs.
expect_output() {
  seconds=$1
  expected=$2
  shift 2
  (ulimit -t "$seconds" && exec "$PROGRAM" "$@" - < group > out 2> err) ||
    { echo "it failed, or took over $seconds seconds: $(tail -n 1 err)"; exit 1; }
  [ "$(cksum < out)" = "$expected" ] || { echo "expected $expected, but got $(cksum < out)"; exit 1; }
}

# Each of P pools charges the others and C companies, by three keys whose weights are like real ones.
blend() {
  awk -v P="$1" -v C="$2" 'BEGIN { for (i = 1; i <= P + C; i++) {
    print (i <= P ? "pool" : "company") " A" i
    print "key turnover: A" i " " (i * i * 7919003 % 899999963 + 100000) "." (i * 37 % 90 + 10)
    print "key assets: A" i " " (i * i * 5915587 % 899999963 + 100000)
    print "key headcount: A" i " " (i * i * 37 % 1999 + 5) "." i % 10
    if (i <= P) {
      print "rule t" i ": 40% of A" i " by turnover plus 5%"
      print "rule a" i ": 30% of A" i " by assets plus 5%"
      print "rule h" i ": 30% of A" i " by headcount plus 5%"
    }
  } }' > group
}

blend 60 300
expect_output 28 '2471873166 246981' --csv
expect_output 28 '3058939503 63955719'
blend 60 1000
expect_output 70 '3345884557 832341' --csv

# P pools and C companies, in K keys of drawn weights. Each pool blends them in its own way, with its
# own markup. If `steps` is 1, each pool leaves out those before it, so there's no circle.
drawn() {
  awk -v P="$1" -v C="$2" -v K="$3" -v steps="$4" '
    function draw(below) { seed = seed * 16807 % 2147483647; return seed % below }
    BEGIN {
      seed = P * C
      for (i = 1; i <= P + C; i++) {
        print (i <= P ? "pool" : "company") " A" i
        for (k = 1; k <= K; k++) print "key k" k ": A" i " " 1 + draw(900000000) "." draw(100)
      }
      for (i = 1; i <= P; i++) {
        if (steps && i > 1) except = (i == 2 ? " except" : except ",") " A" i - 1
        markup = draw(9)
        left = 100
        for (k = 1; k <= K; k++) {
          share = k < K ? 1 + draw(int(100 / K)) : left
          left -= share
          print "rule r" i "-" k ": " share "% of A" i " by k" k except " plus " markup "%"
        }
      }
    }' > group
}

drawn 40 800 5 0
expect_output 50 '913151189 438461' --csv
drawn 80 600 2 0
expect_output 80 '2992065761 665101' --csv
drawn 70 500 3 1
expect_output 32 '590543598 483491' --csv
