# Which Breaker Trips First

At a polar base, a shorted heater should trip its own breaker and leave the rest running. `breakers` is a command that finds where that may not happen. You give it a *study*, which is a text file that lists the station's breakers, their trip curves, and the fault currents that each arrangement of the generators can deliver. It reports where one fault could black out the station, where a cable is left unprotected, and where a load or a motor's start may trip a breaker. It also draws the curves, and suggests settings for an electrician to review.

## An example

`examples/polar-base.txt` is the study of a small base with eight breakers. Build the program, and check that study:

    stet build -o tmp/breakers
    tmp/breakers check examples/polar-base.txt

It finds six things wrong:

    Blackouts: 3
      With two-generators, a fault below living may trip main and cut off every circuit.
        Faults of 700 A to 2200 A.
        Worst at 700 A: living may take 140 ms, and main may trip in 80 ms.
      With one-generator, a fault below living may trip main and cut off every circuit.
        Faults of 420 A to 1100 A.
        Worst at 420 A: living may take 140 ms, and main may trip in 80 ms.
      With two-generators, a fault below ice-drill may trip main and cut off every circuit.
        Faults of 337.5 A to 400 A.
        Worst at 337.5 A: ice-drill may take 1.49 s, and main may trip in 80 ms.

    Other overlaps: 2
      With two-generators, a fault below freezer may trip science and cut off 2 of 5 circuits.
        Faults of 240 A to 900 A.
        Worst at 240 A: freezer may take 18.1 ms, and science may trip in 10 ms.
      With two-generators, a fault below ice-drill may trip science and cut off 2 of 5 circuits.
        Faults of 170.1 A to 900 A.
        Worst at 170.1 A: ice-drill may take 3.56 s, and science may trip in 10 ms.

    Unprotected: 1
      With two-generators, a fault below ice-drill may overheat its cable, 2.5-pvc.
        Faults of 150 A to 400 A.
        Worst at 400 A: ice-drill may take 1.2 s, and the cable lasts 517 ms.

    Pairs passed: 7 of 11, with a margin of 10 ms
    Cables protected: 6 of 7 (none is given for 1 breaker)
    Currents evaluated: 6,176

Now ask for better settings:

    tmp/breakers suggest examples/polar-base.txt

Three changes would end all six:

    Suggested settings, for review: 3
      Set main to 125A/0.3s (now 125A/0.1s).
        No cable is given for it. Check that what it feeds is still protected.
      Set science to 63A/0.1s (now 63A/instant).
      Set ice-drill to 5x (now 20x).

    Findings: 6 now, and none with these settings.

    Pairs passed: 11 of 11, with a margin of 10 ms
    Cables protected: 7 of 7 (none is given for 1 breaker)
    Currents evaluated: 6,176

The study itself is never edited. To see why the ice drill needs a change, draw its curves in the terminal, or save a picture of them at the suggested settings:

    tmp/breakers draw examples/polar-base.txt ice-drill
    tmp/breakers draw examples/polar-base.txt ice-drill --suggested --svg tmp/drill.svg

## The words that it uses

- A *position* is one way to set a breaker, such as `63A/0.1s`. It has a rating and a trip curve. For a breaker with several dials, the study lists each combination that may be used as a position.
- A position's *band* lies between the earliest and the latest time at which it may trip, at each current.
- An *arrangement* is one way to run the generators. It gives each breaker's range of fault currents, or says that the breaker is off. It's an *everyday* one unless the study marks it as `rare`.
- A *circuit* is a live breaker with no live breaker below it.
- A *pair* is a breaker and any breaker above it. It has an *overlap* if a fault may trip the upper one, because the lower one's band doesn't stay ahead of it by the study's margin.
- A *blackout* is an overlap in which the upper breaker feeds every circuit of that arrangement.
- A cable is *protected* if its breaker trips before a fault or an overload can overheat it.
- An *unwanted trip* is one that may happen with no fault. Either a breaker is rated below the largest `load` of its own or of any breaker below it, or it may not ride through a motor's start.
- A *finding* is one thing that a report says is wrong: an overlap, an unprotected cable or an unwanted trip.

## Writing a study

This small study has every kind of line:

    margin 10ms                 # the least gap between two bands, which is 0 if it's left out

    curve C                     # points are a current and a time. 5x is 5 times the rating
      earliest 1.13x 1h, 5x 1.2s, 5x 4ms, 6kA 2ms
      latest   1.45x 1h, 10x 2s, 10x 20ms, 6kA 8ms
    curve delayed
      earliest 1.05x 2h, 2.7x 30s, 2.7x 80ms, 25kA 80ms
      latest   1.3x 2h, 3.3x 35s, 3.3x 140ms, 25kA 140ms

    model C16                   # a kind of breaker, and each way that it can be set
      position fixed curve=C rating=16A
    model incomer
      position low  curve=delayed rating=63A
      position high curve=delayed rating=100A

    cable 2.5-pvc size=2.5mm2 k=115 rating=24A

    breaker main model=incomer set=high load=50A
    breaker heater under=main model=C16 set=fixed cable=2.5-pvc
      start 60A 0.5s            # a current that flows through it for a time, as its fan starts

    arrangement one-generator   # the least and most current of a fault from a breaker to the next
      fault main   550A 1.2kA
      fault heater 210A 850A
    arrangement emergency rare  # it's checked like any other, but its overlaps don't choose settings
      fault main   300A 500A
      off heater

- A comment begins with a `#`, at the start of a line or after a space. A name can't have one.
- A curve's points are joined by straight lines on log-log paper. Currents can't fall, and times can't rise. Below its first point a breaker doesn't trip, and every position's last point has to reach the highest fault or start that the breaker carries. Repeat `earliest` or `latest` to go on to another line.
- A position's `rating` is the current that it carries as set. If any position's earliest curve begins below its rating, the study is refused, whether or not that position is used. So a dial that lowers the trip currents goes in the `rating`, and not in the curve.
- The units are A, kA, ms, s, min, h and mm2. A cable's `k` is its material's factor, such as 115 for copper in PVC, and its `rating` is the current that it can carry as installed.
- A breaker comes after the one that it's `under`. Its `cable` is the one that leaves it. It has to be rated for its own `load`, and for that of each breaker below it, in whichever arrangement that one is live. Loads aren't added up. A breaker needn't have an `under`, a `cable` or a `load`.
- A breaker may have any number of `start` lines. Starts happen one at a time. A breaker above carries the start's current, plus the largest `load` from the starting breaker up to itself, less the starting breaker's own. A missing load counts as 0. A breaker rides through a start if the start is over before its earliest time at that current. The margin doesn't apply to that.
- Each arrangement needs a `fault` line for every breaker, or `off NAME`, which covers those below it too. The word `rare` may follow its name. The others are everyday ones, and there has to be at least one.

A cable counts as protected if its own breaker clears every fault within (kS/I)², is rated no higher than the cable, and is sure to trip at 1.45 times the cable's rating. A fault further down flows through it too. If that's more than the cable's rating, the fault's own breaker has to clear it within the same limit, or the cable is listed under "Unprotected further up". NOTES.md has the assumptions behind that, and the smaller rules.

## The commands in detail

### `check`

`check` compares each breaker's band with those of all the breakers above it, and with the limit of each cable that its faults flow through. It does so in every arrangement, at each *tested current*. Those are the steps of a fine grid, which has 1,000 in each decade unless you give `--steps N`, along with every curve's corners and both ends of each fault range.

### `suggest`

`suggest` picks a position for each breaker. It then checks the station again with those settings, reports what would remain, and marks any finding that they add. It prefers the settings with the fewest of each of these, and each one matters more than all of those after it:

1. Breakers that leave a cable unprotected.
2. Unwanted trips.
3. Blackouts.
4. Other overlaps.
5. Moot overlaps.
6. Changes.

An overlap is *moot* if its lower breaker itself feeds every circuit of that arrangement, so that everything is cut off whichever of the two trips. It isn't counted among the blackouts in that list. But it's still reported as one, in the same words, and still makes the exit code 1.

Overlaps of any kind in a rare arrangement don't count in that list, not even to break a tie, and a line such as "Treated as rare: emergency." names those arrangements. Their overlaps are still reported, and still make the exit code 1. An unprotected cable, further up or not, counts in a rare arrangement just as in an everyday one, even if protecting it adds an everyday blackout. Overloads and unwanted trips belong to no arrangement, so they count even for a breaker that's only live in a rare one.

Some positions are never suggested:

- A breaker is only moved to a position that protects its own cable and those above it.
- It isn't moved to a position that's rated below a load that it feeds.
- It isn't moved to a position that may trip on a start which it now rides through. If that's all that keeps a breaker from protecting the cables, a line such as "Left pump at 20x" names the position. This is called a *"Left" line* below.
- If a breaker leaves a cable unprotected and isn't moved, those above it may be all that save the cable. They're only moved to positions that keep the protection they give now, so a blackout may remain.
- A breaker with no `cable` is never given a higher rating. Any other change to it comes with a warning to check what it feeds.

A breaker has a choice if it may be moved to another position. `suggest` finds the best settings in either of these cases:

- Up to 50 breakers have a choice, no path down the tree has more than three of them, and each has up to 405 positions.
- No path down the tree has more than 20,000 combinations of the positions that may be used.

Otherwise it may search a few levels at a time, or only one if each has hundreds of positions, and then it says that better settings may exist. Listing fewer positions can then give a better answer.

### `draw`

`draw` shows a breaker's band, those above it and its cable's limit, in the terminal or as an SVG. A strip for each arrangement marks the fault currents and the findings. The cable's line only counts within those currents. Cables further up aren't drawn, but their findings are marked. Each start that the breaker carries is a `*` or a dot, at the current through it.

### Exit codes

| Code | Meaning |
|-|-|
| 0 | `check` found nothing, nothing would remain after `suggest`, or the drawing was made. |
| 1 | `check` found something, or something would remain after `suggest`. |
| 2 | The study or the command line can't be used. |
| 3 | The output can't be written. |
| 101 | The program caught a mistake of its own. |
| 141 | A pipe was closed early. |

## Limits

- A position that only protects a cable in some arrangements isn't offered, even if it would mend the everyday ones. No line names it.
- A blackout that remains may get wider without a note. The report gives its new range of faults, but only marks the findings that the suggested settings add.
- A coarse `--steps` can miss faults just above a cable's rating. A fault further down starts to count there, but is only tested from the next step or corner, so a cable further up may pass that shouldn't. At the usual steps, that gap is at most 0.23% of the current.

## What's proved, and what's only tested

In short, it's proved that nothing unsafe is passed or suggested, as long as the arithmetic under "What the proofs rest on" is right. That there are no false alarms, and that a suggestion helps, is only tested.

The proofs start from a study that has been read, and cover every station and every arrangement, rare or not. They say nothing about a run that stops with an error.

Below, one time is *apart* from another if it comes first by at least 1 part in 10,000. A fault is *cleared in time* if the breaker's latest time is apart from the cable's limit, (kS/I)². If no cable is given, it only means that the breaker is sure to trip.

### Proved of suggestions

Every suggestion is checked against the rules below before it's printed, and it's proved that none which breaks them gets past that check. That the search only picks settings that pass is tested. If it didn't, the program would stop before it printed any.

- **Loads and overloads.** A suggested setting is one of that breaker's listed positions. No load of that breaker or of one below it is above the position's rating, or above where its curve begins. It meets both of the cable's overload rules: it's rated no higher than the cable, and is sure to trip at 1.45 times the cable's rating. If no cable is given, its rating isn't above the present one.
- **Its own faults.** A suggested setting clears its breaker's faults in time at every tested current, in every arrangement.
- **Cables above and faults below.** A changed breaker's faults are cleared in time for the cables above it too, and so are the faults further down for its cable. A fault within the rating of a cable further up doesn't count for that cable.
- **Saved cables.** If some breaker would save a cable at the present settings, some breaker still saves it at the suggested ones. For an overload, the cable's own breaker or one above it meets both rules. For a tested fault, a breaker on its way clears it in time.
- **Unwanted trips.** A suggestion adds none. A breaker that's rated for every load that it feeds now still is, and one that rides through a start now still does.

Those rules hold when all of the changes are made together. The position in a "Left" line is checked for its loads and overloads, and for its own faults, just as a suggested one is. It's also checked that saved cables stay saved if any of those lines are followed along with the changes.

### Proved of verdicts

These are proved of `check` at the present settings, and of `suggest` at exactly the suggested ones. The exit code is only 0 if every breaker meets all of these rules:

- **Pairs.** Its latest time, plus the margin, is apart from the earliest time of every breaker above it. That's so at every tested current of every arrangement's faults: both ends, every corner of every position of the breaker and of those above it, and every step of the fine grid.
- **Cables.** It meets both of its cable's overload rules, and clears a fault at each of those currents in time. It does so for every cable further up too, if the fault is above that cable's rating.
- **Loads and starts.** No load of its own or of a breaker below it is above its rating, or above where its curve begins. It rides through each start of its own and of those breakers.

A breaker gets at least one finding for each of those rules that it breaks, and the exit code is then 1, or higher if the report can't be written. Every finding that's counted is printed, which is checked as the report is written. That the list is complete, with a finding for each pair, cable, start and arrangement that fails, is only tested. So is what each finding says.

Two of the counts are proved too, up to where they're put into words:

- "Starts passed" is never more than the number that their own breaker and every one above it ride through.
- The counts behind "3 of 7 circuits" are the true ones, and a live breaker's trip counts as a blackout exactly when that breaker feeds every live circuit.

### Proved of drawings

`draw` runs a full sweep, which works out both times at every tested current. It's proved that the sweep compares the breaker with every one above it, and passes a pair exactly when the lower breaker's latest time, plus the margin, is apart from the upper one's earliest. It tests both ends of each fault range, and every step of the grid and every corner within it. At each current, it uses the same line of a curve as `check` and `suggest` do. Turning the results into a picture is only tested.

### What the proofs rest on

These three things aren't proved:

- **That the times are right,** both a breaker's from its curve and a cable's limit from its size and `k`. It's tested that they match those of a slow, plain version to 1 part in 100,000, and are within the tighter bounds in `src/sweep.stet` too, on random and extreme curves. `test/accuracy.stet` also tries the power function at every F32 from 1/256 to 120, of either sign.
- **That `check` and `suggest` find the fine grid's steps correctly.** They use a fast version of the grid, and what's said above of their pairs and cables depends on its matching the plain one. That's tested on random ranges, and on whole grids of every size up to 1,000 steps and of six sizes up to 100,000.
- **That two curves which are apart at two currents are apart between them,** as long as neither has a corner there. `check` and `suggest` rely on that to pass over most currents, for cables as well as pairs. It follows by algebra, since the ratio of two lines' times is convex on log-log paper, and the comparisons with a full sweep test it.

If the times are within their bounds, it's proved that there's enough room for rounding:

- Two times that count as apart still are if each is off by 2 parts in 100,000. That covers times and margins of up to 10 million seconds, where the first time is at least 0.1 µs.
- Where `check` and `suggest` take two times to be surely apart or surely touching, the exact ones are too, and by enough for a full sweep to agree. That covers a breaker's times from 1 µs to a million seconds, and a cable's from 10⁻³⁰ to 10³⁰ seconds.

### Only tested

Many of these tests compare the program with a *plain version*, which is a slow and obvious one that's kept among the tests.

- `check` and `suggest` give the answers of the full sweep, to the last byte of the report. That includes each finding's section, ranges and worst current, and the words that name the suggested settings. It's tried on ordinary random stations, on extreme curves that cross, touch and run parallel, and on a station of 20,000 breakers.
- On random stations, the passes, findings and blackouts agree with the plain version, including at currents between the tested ones.
- On random stations, every cable that a fault would overheat is named, and no fault overheats the cable of a breaker that's changed.
- On random stations, the unwanted trips are those that the plain version finds, one for each breaker and start, a load's finding names the first of the largest, and the "Left" lines name the positions that it does.
- On random stations, every breaker above one that isn't moved keeps the protection that it gives, and no more positions are barred than that takes.
- No other safe settings beat the suggestion, on random stations that are small enough to try them all. That includes where moot overlaps rank, and leaving a rare arrangement's overlaps out of the comparison. With three levels of up to 405 positions, it's what a plain search of every combination finds.
- On random stations, the word `rare` changes neither which breakers leave a cable unprotected, nor the "Left" lines.
- Reading a study and refusing a bad one, the fine grid's spacing, the reports' totals and the drawings are all only tested.

## Speed

`awk -v count=20000 -v kinds=3 -f test/station.awk` prints a study of 20,000 breakers in five levels, with 12 positions each and 8 arrangements, in which about half of the pairs overlap. On four cores with AVX-512:

| | 1,000 steps | `--steps 100000` | Report |
|-|-|-|-|
| `check` | 27 ms, 18 MB | 32 ms, 20 MB | 53 MB |
| `suggest` | 32 ms, 19 MB | 36 ms, 23 MB | 20 MB |

Saving the report to a file adds up to 6 ms.

Between two corners, the ratio of two times is convex on log-log paper. So its values at the corners and at a fault's ends show that most of the currents between are surely apart, or surely overlapping. The vector loops sweep the rest of the fine grid, which is where two curves cross or nearly touch, and where rounding could decide which current is worst. "Currents evaluated" counts all the tested currents, whichever way they were settled.

Breakers whose models are written the same way share most of the work. If all 20,000 have different ratings (`kinds=0`), `check` takes 0.13 s and `suggest` 0.4 s, in about 100 MB. Curves that run parallel need more sweeping, which can double the time at the finest steps.

Checking the suggested settings adds little, unless cables are near their limits or faults are too weak to trip a breaker quickly. Then some currents are swept, which on such versions of this station added up to 3 ms, or 12 ms at the finest steps. The table leaves out the cables further up, which add about 5% to `suggest`.

A cable that's left unprotected under a changed breaker, or under one with a "Left" line, is swept in full, to check that it's still saved. With 18,000 of those, `suggest` takes four times as long, and about 5 s at the finest steps.

With a start on each of the 20,000 breakers, `check` takes about a third longer and `suggest` about twice as long, even if most of the starts may trip something.

Rare arrangements add little. If 19,000 breakers leave a cable unprotected in a rare one alone, `suggest` moves them all in under 0.1 s.

`awk -v feeders=1 -f test/dials.awk` prints a study of 50 breakers in three levels, each with its own 405 positions, in 8 arrangements. `suggest` searches it in full in about a second and 20 MB. One with 64 arrangements and more corners took 6 s.

`src/main.counts` is a profile that makes the build about 3% faster. After a large change, take it again with `stet build --profile`.

## A guide to the source

Each module in `src/` begins with a comment that says what it's for. Start with `main.stet`, which is the only one that reads or writes anything, and with `station.stet`, which is what a study becomes. From there, `check` runs `report.of_check`, `suggest` runs `suggest.suggest_from`, and `draw` runs `full_sweep.judge`.

| Job | Modules |
|-|-|
| Describing a station | `station` has the tree and its faults. `equipment`, `curve` and `units` have its parts. |
| Reading a study | `syntax` splits it into blocks, `catalog` reads the curves, models and cables, and `reader` reads the rest. |
| Sweeping every tested current | `axis` and `zone` list the currents. `sweep` works out the times and `gap` compares them, both with vectors. `full_sweep` judges one breaker that way. |
| Getting the same answers sooner | `survey` works out what doesn't depend on the settings, with `grid`, `corners`, `piece`, `heat`, `loads` and `losses`. `probe` compares two curves, with `currents`, `span` and `worst`. `chart` and `sieve` share that work among breakers of the same model. |
| Reporting | `tally` counts the findings, and `unwanted` finds the unwanted trips. `report` puts them into words, with `page`. |
| Choosing settings | `suggest` runs the steps, and returns what `suggestion` describes. `offers` decides which positions may be used, with `backup` and `riding`. `packing` turns those into a `tree`, in which `search` and `branch` find the least `cost`. |
| Checking a suggestion | `vetting` states every rule and has the last word, with `safety`, `saving` and `unwanted`. It uses nothing that the search worked out. |
| Drawing | `figure` says what's shown. `plot` draws it in characters, and `svg` as a picture. |
| Proofs alone | `rounding` and `proofs/losses` hold lemmas, and no code that runs. |

A module's tests are beside it, in a `.tests` file of the same name. These are the other tests:

- `src/scenes/` runs the whole command on small studies, with a file for each subject, such as `starts.tests`. What they share is in `stage.tests`.
- `src/plain.tests` and `src/plain_*.tests` are the plain versions. Keep them, and the `spec` functions that the claims use, apart from the code that they check.
- `src/samples.tests` makes random stations, and `src/verdict_helpers.tests` judges them by a full sweep.
- `test/` has scripts that run the built program, on stations of up to 20,000 breakers.

`stet test` runs the tests quickly. Before a change lands, it has to pass `stet prove --thorough` and `stet test --thorough --scripts`. NOTES.md lists the rules that must always hold.
