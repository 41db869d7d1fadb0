# Prints the largest kind of study that has to be searched in full: 50 breakers, each with its own
# model of 405 positions, in 8 arrangements. `feeders` of them are under the top one, and the rest
# are under those.
#
#   awk -v feeders=1 -f dials.awk

# Every awk gives these same numbers, which isn't so for rand().
function fraction() { seed = seed * 48271 % 2147483647; return seed / 2147483647 }
function below(n) { return int(fraction() * n) }

function edge(name, first, pickup, seconds, ms) {
  printf "  %s %sx 2h, %.1fx %.3fs,", name, first, pickup, seconds
  printf " %.1fx %dms, 65kA %dms\n", pickup, ms, ms
}

BEGIN {
  seed = 2027
  split("400 250 160", rating)
  split("3000 900 700", weakest)
  print "margin 10ms"
  for (pickup = 2; pickup <= 10; pickup++) {
    for (delay = 0; delay < 5; delay++) {
      print "curve c" pickup "-" delay
      edge("earliest", 1.05, 0.9 * pickup, 20 / pickup, 10 + 80 * delay)
      edge("latest", 1.2, 1.1 * pickup, 30 / pickup, 60 + 80 * delay)
    }
  }

  print "cable wire size=600mm2 k=143 rating=600A"
  for (b = 0; b < 50; b++) {
    level[b] = b == 0 ? 1 : b <= feeders ? 2 : 3
    amps = rating[level[b]] * (0.8 + 0.4 * fraction())
    print "model m" b
    for (p = 0; p < 405; p++) {
      printf "  position p%d curve=c%d-%d", p, 10 - int(p / 5) % 9, p % 5
      printf " rating=%.1fA\n", amps * (1 - 0.05 * int(p / 45))
    }
    printf "breaker b%d model=m%d set=p%d cable=wire", b, b, below(405)
    print b ? " under=b" (level[b] == 2 ? 0 : 1 + b % feeders) : ""
  }

  for (a = 1; a <= 8; a++) {
    print "arrangement a" a
    for (b = 0; b < 50; b++) {
      low = weakest[level[b]] * (0.3 + 2 * fraction())
      printf "  fault b%d %.1fA %.1fA\n", b, low, low * (1.1 + 4 * fraction())
    }
  }
}
