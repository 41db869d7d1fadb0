# Notes

## Open questions

None.

## Rules that must always hold

1. A suggested setting is always one of the breaker's listed positions.
2. A suggestion never sacrifices cable protection, in any arrangement, rare or not. A breaker that it changes protects its cable and those above it afterwards, and no fault further down overheats its cable. If some breaker would save a cable from a tested fault or an overload at the present settings, some breaker still saves it at the suggested ones, whichever "Left" lines are followed along with them.
3. A suggestion never raises the rating of a breaker whose cable isn't given.
4. Nothing that may trip without a fault is passed, and a suggestion never adds such an unwanted trip. A start is passed only if its own breaker and every one above it ride through it. No breaker is passed at, or moved to, a position that's rated below a load that it feeds, or whose curve begins below that load.
5. Unless `suggest` says that better settings may exist, no allowed settings are better, leaving out a rare arrangement's blackouts and other overlaps. It never says so within the limits that README.md gives.
6. What "would remain" is judged with exactly the suggested settings, and the present ones for every other breaker.
7. A pair is passed only when its tolerance bands stay apart at every tested current. Those include the fine grid's steps, each curve's corners and both ends of each fault range, so a narrow overlap can't hide between two steps.
8. The fast trip times match the plain version's to 1 part in 100,000, and that error never turns an overlap into a pass.
9. Passing over currents never changes an answer: `check` and `suggest` print what a sweep of every tested current would.
10. Every breaker is judged. Each finding is printed, and makes the exit code 1, even in a rare arrangement.
11. A study with something missing or mistyped is refused, and never passed.

## Other rules

These are the ones that neither SPEC.md nor README.md gives.

### The owner's decisions

- The whole fault current passes through every breaker above the fault. So with generators in parallel, the tree should start where their currents have joined. A breaker that carries only a share of the fault isn't modeled.
- The rules for cables follow IEC 60364-4-43. A verdict gives no credit for a breaker above the fault's own, even the cable's, or for current limiting.
- The cable's limit is used at any time, though the standard stops at 5 s. So a weak fault can raise a false alarm: a 24 A cable is said to last 144 s at 24 A.
- A breaker below a cable doesn't save it from an overload. So if a feeder is rated above its cable and can't be moved, the only breaker below it may still be raised within its own cable's rating.
- Starts aren't faults. No pair or cable is judged at them, and they aren't among the "Currents evaluated".
- A breaker with no `cable`, which a fault may not trip, gets a "Left" line like any other.

### Reading a study

- Lines end with LF or CR LF. A comment that holds any other line break is refused, since it could hide a line.
- Quantities have at most six decimal places, and run from a millionth to a million amps, seconds or mm². Only the margin may be 0.
- A breaker that's off in every arrangement is refused, since it would never be tested.
- A start that's beyond a breaker's curves is refused at that breaker's line. If it's beyond several, the nearest is named.

### Findings

- At a current that's exactly on a vertical drop, the band covers the whole drop. Two drops that meet at one current are an overlap there.
- A pair passes at a current that's too low to trip the upstream breaker. If it may not trip the downstream one either, that's reported as unprotected, even with no cable.
- A fault on the top breaker's own bus isn't reported as a blackout, since no setting could prevent it.
- A pair that overlaps in two arrangements is two findings. The suggestion counts it twice too, if both are everyday ones.
- A reported range runs between failing tested currents, so the true one may be up to one step wider at each end.
- A fault that may overheat several cables is a finding for each. For a cable further up, its range leaves out the currents within that cable's rating.
- An unwanted trip is one finding however many arrangements there are. They're listed by the breaker that may trip, in the study's order: the load first, then the starts in the study's order.
- A breaker that's rated below several loads has one unwanted trip for them all. It names the largest, and in a tie the first in the study, so its own comes first.

### Suggestions

- Between suggestions that are equally good, the one that changes fewer ratings wins, and then the position that's listed first.
- A breaker can't be moved if the rules leave it no other position. It's left as it is, and still reported. That includes one with no cable that's rated below a load that it feeds.
  - If its faults may overheat a cable further up, that cable's breaker is left as it is too, even if it has findings of its own.
  - If it doesn't clear a tested current in time for a cable, its own or one further up, every breaker above it that now does may only be moved to a position that does too. That's so even if another would still save the cable. A current within the rating of a cable further up doesn't count for that cable.
  - If it fails an overload rule, every breaker above it that now meets both rules for its cable may only be moved to a position that does too.
- A breaker with no cable may still be given a longer delay or a higher pickup. The warning about its cable comes after any about its load, which goes by its own `load` alone.
- A "Left" line only names a position that every other rule allows, including those that keep the protection of a cable below.

### Drawings

- A start's mark covers any band or cable in its cell. A drawing with no starts has no legend for them.
