# Which Breaker Trips First

At a polar base, a shorted heater should trip its own breaker and leave the rest running. `breakers` compares each breaker's trip curve with those of all the breakers above it, across the fault currents that each generator arrangement can deliver. It reports where one fault could black out the station, other overlaps, and cables left unprotected. It also draws the curves, and suggests settings for an electrician to review.

## Running it

    stet build -o tmp/breakers
    tmp/breakers check examples/polar-base.txt
    tmp/breakers suggest examples/polar-base.txt
    tmp/breakers draw examples/polar-base.txt ice-drill
    tmp/breakers draw examples/polar-base.txt ice-drill --suggested --svg tmp/drill.svg

A finding from `check` looks like this:

    With two-generators, a fault below ice-drill may trip main and cut off every circuit.
      Faults of 337.5 A to 400 A.
      Worst at 337.5 A: ice-drill may take 1.49 s, and main may trip in 80 ms.

`suggest` looks for the fewest unprotected cables, then the fewest blackouts, then the fewest other overlaps, and then the fewest changes. It checks the station again with those settings, and reports what would remain. It never edits the study. If a path down the tree has more than 20,000 combinations of positions, it searches a few levels at a time, and says that better settings may exist.

`draw` shows a breaker's band, those above it and its cable's limit, in the terminal or as an SVG. A strip for each arrangement marks the fault currents and the findings. The cable's line only counts within those currents.

The tested currents are 1,000 in each decade (or `--steps N`), every curve's corners, and both ends of each fault range.

The exit code is 1 if `check` finds something, or if something would remain after `suggest`. It's 2 for a study or a command line that can't be used, 3 if output can't be written, and otherwise 0.

## Writing a study

    margin 10ms                 # the least gap between two bands, which is 0 if it's left out

    curve C                     # points are a current and a time. 5x is 5 times the rating
      earliest 1.13x 1h, 5x 1.2s, 5x 4ms, 6kA 2ms
      latest   1.45x 1h, 10x 2s, 10x 20ms, 6kA 8ms
    curve delayed
      earliest 1.05x 2h, 2.7x 30s, 2.7x 80ms, 25kA 80ms
      latest   1.3x 2h, 3.3x 35s, 3.3x 140ms, 25kA 140ms

    model C16                   # a kind of breaker, and each way that it can be set
      position fixed curve=C rating=16A
    model incomer
      position low  curve=delayed rating=63A
      position high curve=delayed rating=100A

    cable 2.5-pvc size=2.5mm2 k=115 rating=24A

    breaker main model=incomer set=high load=50A
    breaker heater under=main model=C16 set=fixed cable=2.5-pvc

    arrangement one-generator   # the least and the most current of a fault below each breaker
      fault main   550A 1.2kA
      fault heater 210A 850A

- A curve's points are joined by straight lines on log-log paper. Currents can't fall, and times can't rise. Below its first point a breaker doesn't trip, and every position's last point has to reach the highest fault that the breaker carries. Repeat `earliest` or `latest` to go on to another line.
- The units are A, kA, ms, s, min, h and mm2. A cable's `k` is its material's factor, such as 115 for copper in PVC, and its `rating` is the current that it can carry as installed.
- A breaker comes after the one that it's `under`. Its `cable` is the one that leaves it. No position that's rated below its `load` is suggested. All three are optional.
- Each arrangement needs a `fault` line for every breaker, or `off NAME`, which covers those below it too.

A cable counts as protected if its own breaker clears every fault within (kS/I)², is rated no higher than the cable, and is sure to trip at 1.45 times the cable's rating. NOTES.md has the assumptions behind that, and the smaller rules.

## What's proved, and what's only tested

These are proved for every station, about the times that the vector code works out:

- Each breaker is paired with every breaker above it. A pair is passed exactly when the lower one's latest time, plus the margin, is apart from the upper one's earliest time at every tested current of every arrangement's faults.
- The tested currents include both ends of each fault range, and every corner within it of every position of those breakers.
- Two times that count as apart still are if each is off by 2 parts in 100,000. That covers times and margins of up to 10 million seconds, where the first time is at least 0.1 µs.
- A suggested setting is one of that breaker's listed positions. It's rated for the breaker's load, and it passes the cable check at every tested current, as well as both overload rules.

These are only tested:

- The vector code's trip times and cable limits match a plain version's to 1 part in 100,000, on random and extreme curves.
- On random stations, the passes, findings and blackouts agree with that plain version, including at currents between the tested ones.
- No other safe settings beat the suggestion, on random stations that are small enough to try them all.
- Reading a study and refusing a bad one, converting its margin to seconds, the fine grid's spacing, the reports' words and totals, and the drawings.

## Speed

On a machine with four cores and AVX2, the vector loop takes about 0.7 ns for each trip time, where a plain loop takes about 55 ns. For 10,000 breakers in four levels, with 10 positions each and four arrangements, `check` takes 0.4 s and `suggest` 1.3 s, in 100 MB. Depth costs more than width: `suggest` takes 4 s on a chain of 30.
