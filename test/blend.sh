#!/bin/sh
# Runs groups that blend keys through the built program, $PROGRAM. Their fractions have thousands of
# digits. The checksums are of what the program printed before it was made quicker.
set -eu

# Gives the program so many seconds of the processors' time, which is about five times what it needs.
expect_output() {
  seconds=$1
  expected=$2
  shift 2
  (ulimit -t "$seconds" && exec "$PROGRAM" "$@" - < group > out 2> err) ||
    { echo "it failed, or took over $seconds seconds: $(tail -n 1 err)"; exit 1; }
  [ "$(cksum < out)" = "$expected" ] || { echo "expected $expected, but got $(cksum < out)"; exit 1; }
}

# Each of P pools charges the others and C companies, by three keys whose weights are like real ones.
blend() {
  awk -v P="$1" -v C="$2" 'BEGIN { for (i = 1; i <= P + C; i++) {
    print (i <= P ? "pool" : "company") " A" i
    print "key turnover: A" i " " (i * i * 7919003 % 899999963 + 100000) "." (i * 37 % 90 + 10)
    print "key assets: A" i " " (i * i * 5915587 % 899999963 + 100000)
    print "key headcount: A" i " " (i * i * 37 % 1999 + 5) "." i % 10
    if (i <= P) {
      print "rule t" i ": 40% of A" i " by turnover plus 5%"
      print "rule a" i ": 30% of A" i " by assets plus 5%"
      print "rule h" i ": 30% of A" i " by headcount plus 5%"
    }
  } }' > group
}

blend 60 300
expect_output 28 '2471873166 246981' --csv
expect_output 28 '3058939503 63955719'
blend 60 1000
expect_output 70 '3345884557 832341' --csv
