#!/bin/sh
# Runs the built program on stations far larger and deeper than a real one, and on the finest grid.
set -eu

# Prints a study of $1 breakers with $2 under each, 10 positions apiece and 4 arrangements. Every
# breaker starts at the shortest delay, so each pair overlaps.
study() {
  awk -v count="$1" -v fan="$2" 'BEGIN {
    for (p = 0; p < 10; p++) {
      print "curve c" p
      print "  earliest 1.05x 2h, 3x 30s, 3x " 20 + 100 * p "ms, 50kA " 10 + 100 * p "ms"
      print "  latest 1.3x 2h, 4x 40s, 4x " 70 + 100 * p "ms, 50kA " 60 + 100 * p "ms"
    }
    print "model m"
    for (p = 0; p < 10; p++) print "  position p" p " curve=c" p " rating=16A"
    print "cable wire size=70mm2 k=143 rating=200A"
    for (b = 0; b < count; b++) {
      print "breaker b" b " model=m set=p0 cable=wire" (b ? " under=b" int((b - 1) / fan) : "")
    }
    for (a = 1; a <= 4; a++) {
      print "arrangement a" a
      for (b = 0; b < count; b++) print "  fault b" b " " 100 * a + b % 50 "A " 2000 * a + b % 70 "A"
    }
  }'
}

# Checks a command's exit code, and that it prints a line.
expect() {
  expected_code=$1
  line=$2
  shift 2
  code=0
  "$PROGRAM" "$@" > out || code=$?
  if [ "$code" != "$expected_code" ] || ! grep -qF -- "$line" out; then
    echo "$*: expected exit code $expected_code and '$line', but got $code: $(tail -n 3 out)"
    exit 1
  fi
}

# Four levels, which can be searched in full.
study 10000 22 > wide
expect 1 'Pairs passed: 0 of 29469,' check wide
expect 0 'Pairs passed: 29469 of 29469,' suggest wide
expect 0 'b9999 (p0)' draw wide b9999 --suggested

# Too deep to search in full, and there aren't enough delays to go around.
study 16 1 > deep
expect 1 'better settings may exist' suggest deep

# With a start on each of 20,000 breakers. Every other one trips the shortest delay, so those
# can only be passed once every breaker that carries one has been slowed.
study 20000 28 | awk '{ print } /^breaker/ { n++; print "  start " 100 + n % 900 "A " (n % 2 ? 5 : 50) "ms" }' > started
expect 1 'Starts passed: 10000 of 20000' check started
expect 0 'Starts passed: 20000 of 20000' suggest started
expect 0 '* a start that it carries' draw started b0

# The last 19,000 or so of 20,000 breakers have none below them. They're too slow for their cables in
# a storm, so they all have to be moved, whether or not those above are graded already.
stormy() {
  study 20000 28 | awk -v step="$1" '
    /^cable/ { print "cable thin size=35mm2 k=143 rating=100A" }
    /^breaker/ {
      b = n++
      if (b >= 715) { $4 = "set=p2"; $5 = "cable=thin" }
      else $4 = "set=p" step * (b == 0 ? 5 : b <= 28 ? 4 : 3)
    }
    { print }
    END {
      print "arrangement storm rare"
      for (b = 0; b < n; b++) print "  fault b" b " 10kA 12kA"
    }'
}

stormy 1 > graded
expect 0 'Findings: 19285 now, and none with' suggest graded
stormy 0 > ungraded
expect 0 'Suggested settings, for review: 20000' suggest ungraded
expect 0 'b19999 (p0)' draw ungraded b19999 --suggested

# With a load on each of the last 19,000 or so. Only the very last one is above the ratings, so it
# may trip its own breaker and the three above it.
study 20000 28 | awk '/^breaker/ { b = n++; if (b >= 715) $0 = $0 " load=" (b < 19999 ? 16 : 17) "A" } { print }' > loaded
expect 1 'Unwanted trips: 4' check loaded
expect 1 'The load of b19999 may trip b0.' suggest loaded

# A start keeps each of those from protecting its cable in a storm, so each has a Left line.
stormy 1 | awk '{ print } /cable=thin/ { print "  start 100A 150ms" }' > held
expect 1 'Left b19999 at p2. Position p0 would' suggest held
[ "$(grep -c '^  Left' out)" = 19285 ]

# The rare arrangements are named just before the line about too many combinations.
sed 's/^arrangement a[24]/& rare/' deep > deep-rare
expect 1 'Treated as rare: a2, a4.' suggest deep-rare
grep -A 1 'Treated as rare' out | grep -q 'better settings may exist'

expect 1 'Pairs passed: 7 of 11,' check --steps 100000 "$(dirname "$0")/../examples/polar-base.txt"

# Checks every byte that a command prints. The sums are of what the plain program printed, when it
# swept every current of every pair.
expect_sum() {
  expected_sum=$1
  shift
  sum=$("$PROGRAM" "$@" | cksum)
  if [ "$sum" != "$expected_sum" ]; then
    echo "$*: expected the sum $expected_sum, but got $sum"
    exit 1
  fi
}

awk -v count=20000 -v kinds=3 -f "$(dirname "$0")/station.awk" > station
expect_sum '531923213 52810841' check station
expect_sum '1991744031 19591608' suggest station
expect_sum '1000660263 52813427' check station --steps 100000
expect_sum '3467941030 19593380' suggest station --steps 100000

# With weaker cables, the check on the suggested settings has to sweep some currents. This sum is
# from the tuned program, before it had that check.
sed 's/k=143/k=100/' station > weaker
expect_sum '1742613728 19789889' suggest weaker

# With a model for each breaker, there's nothing to share.
awk -v count=2000 -v kinds=0 -f "$(dirname "$0")/station.awk" > unshared
expect_sum '2851543234 4354733' check unshared
expect_sum '3666282688 1055017' suggest unshared

# The most that has to be searched in full, in three shapes. These sums are of settings that the
# plain search found too, when it tried every combination.
for feeders in 1 7 24; do
  awk -v feeders="$feeders" -f "$(dirname "$0")/dials.awk" > "dials-$feeders"
done
expect_sum '156671551 684' suggest dials-1
expect_sum '3740474413 797' suggest dials-7
expect_sum '2654670767 1121' suggest dials-24
