# Prints the study of a large station: five levels with about 12 breakers under each, 12 positions
# and a cable apiece, and 8 arrangements. About half of its pairs overlap.
#
#   awk -v count=20000 -v kinds=3 -f station.awk
#
# Each level has `kinds` models, and as many kinds of cable. With kinds=0 every breaker has a model
# and a cable of its own, and no two have the same rating.

# Every awk gives these same numbers, which isn't so for rand().
function fraction() { seed = seed * 48271 % 2147483647; return seed / 2147483647 }
function below(n) { return int(fraction() * n) }

# A thermal part, a short delay that may slope at first, and an instant trip.
function edge(name, shift, slow, pickup, ms, instant_ms, is_sloped,   i, text) {
  for (i = 0; i < 6; i++) {
    multiple = 1.05 * (pickup / 1.05) ^ (i / 6)
    text = text sprintf(" %.3fx %.2fs,", shift * multiple, slow * 90 / (multiple ^ 2 - 1))
  }
  printf "  %s%s\n", name, text
  printf "  %s %.3fx %.2fs,", name, shift * pickup, slow * 90 / (pickup ^ 2 - 1)
  printf " %.3fx %dms,", shift * pickup, is_sloped ? 1.6 * ms : ms
  printf " %.3fx %dms, %.3fx %dms,", shift * pickup * 1.4, ms, shift * 40, ms
  printf " %.3fx %dms, 200kA %dms\n", shift * 44, instant_ms, instant_ms * 0.8
}

function equipment(name, amps,   p) {
  print "model " name
  for (p = 0; p < 12; p++) {
    printf "  position p%d curve=c%d rating=%.2fA\n", p, p, amps * (1 - p % 3 / 10)
  }
  printf "cable w%s size=%.2fmm2 k=143 rating=%.1fA\n", name, 14 + amps / 3, amps * 1.1
}

BEGIN {
  if (!seed) seed = 2027
  split("1250 500 200 80 25", rating)
  split("9000 5000 2800 1600 900", weakest)
  print "margin 10ms"
  for (p = 0; p < 12; p++) {
    print "curve c" p
    edge("earliest", 1, 1, 3 + 2 * (p % 3), 20 + 90 * int(p / 3), 10, p % 2)
    edge("latest", 1.2, 1.5, 3 + 2 * (p % 3), 60 + 100 * int(p / 3), 30, p % 2)
  }

  for (l = 1; l <= 5; l++) {
    for (k = 0; k < kinds; k++) equipment("m" l "-" k, rating[l] * (1 + 0.6 * k / kinds))
  }

  for (b = 0; b < count; b++) {
    parent = b < 1885 ? int((b - 1) / 12) : 157 + int((b - 1885) * 1728 / (count - 1885))
    l = level[b] = b ? level[parent] + 1 : 1
    model = "m" l "-" (kinds ? below(kinds) : b)
    if (!kinds) equipment(model, rating[l] * (1 + 0.6 * fraction()))
    printf "breaker b%d model=%s set=p%d cable=w%s", b, model, b ? below(12) : 4, model
    print b ? " under=b" parent : ""
    strength[b] = weakest[l] * (0.7 + 0.6 * fraction())
  }

  for (a = 0; a < 8; a++) {
    print "arrangement generators-" a + 1
    for (b = 0; b < count; b++) {
      low = strength[b] * (0.6 + 0.1 * a) * (0.9 + 0.2 * fraction())
      printf "  fault b%d %.1fA %.1fA\n", b, low, low * (1.5 + 8.5 * fraction())
    }
  }
}
