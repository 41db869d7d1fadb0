# Notes

## Open questions

None.

## Rules that must always hold

1. A suggested setting is always one of the breaker's listed positions.
2. A suggestion never sacrifices cable protection: any breaker that I'm told to change protects its cable and those above it afterwards, and no fault further down overheats its cable, in every generator arrangement, rare or not.
3. A pair is passed only when its tolerance bands stay apart at every tested current.
4. The tested currents include the fine grid's steps, each curve's corners and both ends of each fault range, so a narrow overlap can't hide between two steps.
5. The fast trip times match the plain version's to 1 part in 100,000, and that error never turns an overlap into a pass.
6. A study with something missing or mistyped is refused, and never passed.
7. Passing over currents never changes an answer: `check` and `suggest` print what a sweep of every tested current would.
8. Every breaker is judged. Each finding is printed, and makes the exit code 1, even in a rare arrangement.
9. What "would remain" is judged with exactly the suggested settings, and the present ones for every other breaker.
10. If some breaker would save a cable from a tested fault or an overload at the present settings, some breaker still saves it at the suggested ones. That includes a rare arrangement's faults. Following a "Left" line, along with the suggested changes, never takes away a cable's last protection either.
11. I'm never told to raise the rating of a breaker whose cable isn't given.
12. Unless `suggest` says that better settings may exist, no allowed settings are better, leaving out a rare arrangement's blackouts and other overlaps. It never says so within the limits that README.md gives.
13. A suggestion never adds an unwanted trip.
14. A start is passed only if its own breaker and every one above it ride through it.
15. Rare arrangements cost nothing to a study that has none: all of its findings count, and it's as fast as before there were any.
16. No breaker is passed at, or moved to, a position that's rated below a load that it feeds, or whose curve begins below that load.

## Other rules

The owner has decided these:

- The SIMD loops needn't visit every current of the fine range. `check` and `suggest` pass over the currents whose answer follows from the corners on either side, and sweep the rest.
- The whole fault current passes through every breaker above the fault. So with generators in parallel, the tree should start where their currents have joined. A breaker that carries only a share of the fault isn't modeled.
- A cable is protected if its own breaker clears every fault before the adiabatic limit, t = (kS/I)², is rated no higher than the cable, and is sure to trip at 1.45 times the cable's rating. That follows IEC 60364-4-43. A fault further down has to be cleared within that limit too, by the breaker nearest to it. A verdict gives no credit for a breaker further up, even the cable's own, or for current limiting.
- The cable's limit is used at any time, though the standard stops at 5 s. So a weak fault can raise a false alarm: a 24 A cable is said to last 144 s at 24 A.
- A position is the whole breaker's setting, with one tolerance band. For a breaker with several dials, list each combination that may be used.
- When a cable and a blackout pull opposite ways, the cable comes first. The suggestion then names the overlap that it adds.
- A breaker below a cable doesn't save it from an overload. So if a feeder is rated above its cable and can't be moved, the only breaker below it may still be raised within its own cable's rating.
- An unwanted trip comes after a cable and before a blackout. So a suggestion may add a blackout to end one.
- When `suggest` compares settings, a blackout whose lower breaker feeds every circuit too comes after other overlaps, and before the number of changes. So no other overlap is added to end those, however many there are. In a rare arrangement it doesn't count.
- Starts aren't faults. No pair or cable is judged at them, and they aren't among the "Currents evaluated".
- A breaker with no `cable`, which a fault may not trip, gets a "Left" line like any other.
- When `suggest` compares settings, a rare arrangement's blackouts and other overlaps don't count, not even to break a tie. An unprotected cable, further up or not, counts there just as in an everyday one, even if protecting it adds an everyday blackout. Overloads and unwanted trips belong to no arrangement, so they count even for a breaker that's only live in a rare one.

And these are the smaller ones:

- Times within 1 part in 10,000 of each other count as touching, so the pair, the cable or the start fails.
- At a current that's exactly on a vertical drop, the band covers the whole drop. Two drops that meet at one current are an overlap there.
- A pair passes at a current that's too low to trip the upstream breaker. If it may not trip the downstream one either, that's reported as unprotected, even with no cable.
- A circuit is a live breaker with no live breaker below it. A blackout is an overlap with a breaker that feeds every circuit of that arrangement.
- A fault on the top breaker's own bus isn't reported as a blackout, since no setting could prevent it.
- A pair that overlaps in two arrangements is two findings. The suggestion counts it twice too, if both are everyday ones.
- A reported range runs between failing tested currents, so the true one may be up to one step wider at each end.
- A suggestion may add an overlap if that removes more, or worse findings. It says which it added.
- A breaker can't be moved if the rules leave it no other position. It's left as it is, and still reported. A safe position protects the cables above it as well as its own.
- If such a breaker's faults may overheat a cable further up, that cable's breaker is left as it is too, even if it has findings of its own.
- If such a breaker doesn't clear a tested current in time for a cable, its own or one further up, every breaker above it that now does may only be moved to a position that does too. That's so even if another would still save the cable. With no cable of its own, "in time" means sure to trip. A current within the rating of a cable further up doesn't count for that cable.
- If such a breaker fails an overload rule, every breaker above it that now meets both rules for its cable may only be moved to a position that does too.
- Every change to a breaker with no cable comes with a warning, after any about its load. The one about its load goes by its own `load` alone. The breaker may still be given a longer delay or a higher pickup.
- A blackout that only a barred position would mend remains, and is reported like any other.
- A fault that may overheat several cables is a finding for each. For a cable further up, its range leaves out the currents within that cable's rating.
- Between suggestions that are equally good, the one that changes fewer ratings wins, and then the position that's listed first.
- An unwanted trip is one finding however many arrangements there are. They're listed by the breaker that may trip, in the study's order: the load first, then the starts in the study's order.
- A breaker that's rated below several loads has one unwanted trip for them all. It names the largest, and in a tie the first in the study, so its own comes first.
- A breaker with no cable that's rated below a load that it feeds stays so, since its rating is never raised.
- A "Left" line only names a position that every other rule allows, including those that keep the protection of a cable below. The word `rare` makes no difference to those lines.
- A start that's beyond a breaker's curves is refused at that breaker's line. If it's beyond several, the nearest is named.
- A start's mark covers any band or cable in its cell. A drawing with no starts has no legend for them.
- A breaker that's off in every arrangement is refused, since it would never be tested.
- Lines end with LF or CR LF. A comment that holds any other line break is refused, since it could hide a line.
- Quantities have at most six decimal places, and run from a millionth to a million amps, seconds or mm². Only the margin may be 0.
