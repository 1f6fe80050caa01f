# What the scripts share. Each runs in an empty folder, with the built program's path in PROGRAM.

fail() {
  echo "$1"
  exit 1
}

# expect_exit CODE COMMAND...
# Runs the command within the time limit, and saves what it prints in the files out and err.
expect_exit() {
  expected_code=$1
  shift
  code=0
  (ulimit -t "$seconds_allowed" && exec "$@" > out 2> err) || code=$?
  [ "$code" = "$expected_code" ] || fail "$*: expected exit code $expected_code, but got $code.
Its limit in seconds was $seconds_allowed, and its errors end: $(tail -n 3 err)"
}

# expect_line FILE PATTERN
expect_line() { grep -q -- "$2" "$1" || fail "expected '$2' in $1, which ends: $(tail -n 3 "$1")"; }

# expect_same ACTUAL EXPECTED
#
# Where an output is too long to write out, the scripts compare its checksum. Each of those was taken
# from this program's own output. That's right because its figures are proved for every plan, and
# the way that they're read and printed is compared with a separate model on small ones (README.md).
# So a checksum should only change if a group or the output's layout is changed on purpose. To make
# it again, get `stet prove` and `stet test` to pass, run the script, and copy in what it says it got.
expect_same() { [ "$1" = "$2" ] || fail "expected '$2', but got '$1'"; }

# A time limit is on the processor seconds of each later `expect_exit`, and there are two ways to set
# one. Use seconds if the slowness to catch is a hundredfold, since one number then suits any
# machine. Use yardsticks if it's nearer tenfold, since machines and builds differ by several times.
seconds_allowed=$(ulimit -t)

limit_seconds() { seconds_allowed=$1; }

limit_yardsticks() {
  [ -n "${yardstick_seconds-}" ] || measure_yardstick
  seconds_allowed=$(awk -v unit="$yardstick_seconds" -v n="$1" 'BEGIN { print int(unit * n) + 1 }')
}

# A yardstick is the time that this report takes. It has long fractions to reduce, but only one pool,
# and so nothing to solve.
measure_yardstick() {
  awk 'BEGIN {
    print "pool IT\nrule it: 100% of IT by k"
    for (i = seed = 1; i <= 3000; i++) {
      printf "company C%d\nkey k: C%d ", i, i
      for (j = 0; j < 200; j++) printf "%d", seed = seed * 16807 % 2147483647
      print ""
    }
  }' > yardstick

  # The second line from `times` has the user and system time of all the commands so far.
  times > before
  expect_exit 0 "$PROGRAM" yardstick
  times > after
  yardstick_seconds=$(awk -F '[ms ]' 'FNR == 2 { used[FILENAME] = 60 * ($1 + $4) + $2 + $5 }
    END { print used["after"] - used["before"] }' before after)
}
