# Makes groups that blend keys, for test/blend.sh and slow/blend.sh. Each is saved in the file group.

# Each of P pools charges the others and C companies, by three keys whose weights are like real ones.
blend() {
  awk -v P="$1" -v C="$2" 'BEGIN { for (i = 1; i <= P + C; i++) {
    print (i <= P ? "pool" : "company") " A" i
    print "key turnover: A" i " " (i * i * 7919003 % 899999963 + 100000) "." (i * 37 % 90 + 10)
    print "key assets: A" i " " (i * i * 5915587 % 899999963 + 100000)
    print "key headcount: A" i " " (i * i * 37 % 1999 + 5) "." i % 10
    if (i <= P) {
      print "rule t" i ": 40% of A" i " by turnover plus 5%"
      print "rule a" i ": 30% of A" i " by assets plus 5%"
      print "rule h" i ": 30% of A" i " by headcount plus 5%"
    }
  } }' > group
}

# P pools and C companies, in K keys of drawn weights. Each pool blends them in its own way, with its
# own markup. If `steps` is 1, each pool leaves out those before it, so there's no circle.
drawn() {
  awk -v P="$1" -v C="$2" -v K="$3" -v steps="$4" '
    function draw(below) { seed = seed * 16807 % 2147483647; return seed % below }
    BEGIN {
      seed = P * C
      for (i = 1; i <= P + C; i++) {
        print (i <= P ? "pool" : "company") " A" i
        for (k = 1; k <= K; k++) print "key k" k ": A" i " " 1 + draw(900000000) "." draw(100)
      }
      for (i = 1; i <= P; i++) {
        if (steps && i > 1) except = (i == 2 ? " except" : except ",") " A" i - 1
        markup = draw(9)
        left = 100
        for (k = 1; k <= K; k++) {
          share = k < K ? 1 + draw(int(100 / K)) : left
          left -= share
          print "rule r" i "-" k ": " share "% of A" i " by k" k except " plus " markup "%"
        }
      }
    }' > group
}
