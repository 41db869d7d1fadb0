# Reviews

## 2027-01-09, at fc627bb

One bug, and three questions for the owner.

### What I tried

- About 78,000 random stations of 2 to 25 breakers, with up to 200 positions each, starts, loads, breakers that are off, and rare arrangements. I compared them with a separate model that I wrote from README.md and NOTES.md: each finding's kind, breakers and arrangement, the totals of pairs and cables, the exit code, the safety rules and the settings in `draw --suggested`. For about 68,000 it also tried every allowed set of changes. Only the "Left" lines disagreed, and never in the 11,000 stations that I ran with the word `rare` left out.
- The example cut short at every byte, given twice, with CR LF, and with odd names. A report piped back in, a full disk, and `--svg` aimed at the study through links and standard input. Starts at every power of ten of current and time. A study that's cut between two arrangements reads as a whole one, which nothing could tell.
- 150,000 breakers (0.3 s), 50 and 51 breakers with 405 positions and a rare arrangement (0.2 s), and 30 with 3,645 positions (up to 9 s, or 1 GB).

### Bug: a "Left" line names a position that takes away another cable's last protection

Run `suggest` on this study:

    curve B
      earliest 1.13x 1h, 3x 3.5s, 3x 4ms, 6kA 2ms
      latest   1.45x 1h, 5x 7s, 5x 20ms, 6kA 8ms
    curve D
      earliest 1.13x 1h, 10x 0.4s, 10x 4ms, 6kA 2ms
      latest   1.45x 1h, 20x 1.2s, 20x 20ms, 6kA 8ms
    curve delayed
      earliest 1.05x 2h, 2.7x 30s, 2.7x 240ms, 25kA 240ms
      latest   1.3x 2h, 3.3x 35s, 3.3x 320ms, 25kA 320ms
    curve quick
      earliest 1.05x 2h, 9x 4s, 9x 40ms, 25kA 40ms
      latest   1.3x 2h, 11x 5s, 11x 80ms, 25kA 80ms
    model feeder
      position delayed curve=delayed rating=50A
      position quick   curve=quick   rating=50A
    model motor
      position 5x  curve=B rating=16A
      position 20x curve=D rating=16A
    cable thick size=16mm2  k=115 rating=68A
    cable thin  size=1.5mm2 k=115 rating=17A
    breaker hut model=feeder set=delayed cable=thick
      start 500A 100ms
    breaker pump under=hut model=motor set=20x cable=thin
    arrangement normal
      fault hut  1kA  4kA
      fault pump 400A 900A
    arrangement emergency rare
      fault hut  600A 900A
      fault pump 200A 300A

It prints:

    Suggested settings, for review: 0
      Left hut at delayed. Position quick would protect the cables, but may trip on a start.
      Treated as rare: emergency.

But with pump left at 20x, `quick` doesn't protect the cables. A 200 A fault below pump in the emergency arrangement may take pump 5.03 s, and its cable lasts 744 ms. Hut at `delayed` saves that cable, in 320 ms. At `quick` it may take over two minutes. So an electrician who accepts the trip on a start, and follows the line, loses the cable's last protection. A `check` at `quick` doesn't show the loss either, since it prints the same finding for that cable as before.

The right answer doesn't offer `quick` while pump stays at 20x: it either names no position, or says that pump has to move too. NOTES.md says that a "Left" line "only names a position that every other rule allows, including those that keep the protection of a cable below", and rule 10 covers a rare arrangement's faults. The program keeps to that elsewhere. Without the `start` line it only sets hut to `quick` along with pump to 5x. Without the word `rare` it prints the same "Left" line, but also sets pump to 5x, which makes the line true. The next sentence in NOTES.md, that `rare` makes no difference to those lines, can't hold as it stands.

### For the owner to decide

These follow README.md and NOTES.md, but could hurt. The first two use the study above, without its `start` line.

1. **Should a rare arrangement keep a cable unprotected every day?** Put hut at `quick`, and give pump faults of 200 A to 300 A in `normal`, and 70 A to 300 A in `emergency`. Pump's cable is unprotected in both. Setting pump to 5x would mend it in `normal`, and be no slower in `emergency`. But it wouldn't mend that one too, so rule 2 bars it. `suggest` changes nothing, and no line names the position. With `emergency` deleted, it sets pump to 5x.
2. **Should a cable that's only unprotected in a rare arrangement be mended when that costs nothing?** This is the open question in NOTES.md. Lower hut's most current in `normal` to 3 kA. `suggest` changes nothing, and leaves an unprotected cable and a blackout in `emergency`. Setting pump to 5x would end both and add no finding, but the report doesn't say so.
3. **Should a breaker be judged by the loads below it?** A 50 A feeder with no `load`, above a 63 A heater with `load=60A`, passes `check` with exit code 0 if their bands are apart at the fault currents. With `start 60A 3h` on the heater, the same current is reported as tripping the feeder in 3317 s.

## 2027-01-09, at 8976cbb

One new bug, and three more questions for the owner. The code hasn't changed since the review above, so its bug and questions still stand.

### What I tried

That review compared which findings there are, and which settings are picked. I looked at what each finding says, at the drawings, at the search beyond its limits, and at advice that keeps the rules but does harm.

- About 16,000 random stations against a separate model, with `--steps` from 1 to 1,000, up to 520 arrangements, and curves from a millionth to a million amps and seconds. It compared over 5 million findings: their ranges, worst currents, times, circuits and "add this one" notes. It also compared "Currents evaluated", and the bands and strips of both kinds of drawing, with and without `--suggested`. Each suggestion was then written into its study, and `check` gave the same report. Nothing disagreed. I read the SVGs as XML, and didn't see them rendered.
- About 2,300 stations of up to 450 breakers, 1,800 of them too large to search in full. None panicked, hung, or got a suggestion that ranked below its present settings. Where the search was full, the order of the arrangements and fault lines made no difference, and a second `suggest` gained nothing.
- Names with markup, quotes, a leading `-` and odd spaces, in reports and SVGs. 4,096 arrangements (0.3 s), a chain of 1,000 breakers (3 s), and 50 breakers with 405 positions and either 256 arrangements or 200 points on each curve (9 s, up to 390 MB).

### Bug: `suggest` picks a position that's sure to trip on the breaker's own load, and reports nothing

Here a 100 A breaker has a dial that halves its trip currents, and each position of the dial has its own curve. Run `suggest`:

    curve dial-1.0
      earliest 1.05x 2h, 5x 6s, 5x 10ms, 10kA 10ms
      latest   1.3x 2h, 6x 8s, 6x 40ms, 10kA 40ms
    curve dial-0.5
      earliest 0.525x 2h, 2.5x 6s, 2.5x 10ms, 10kA 10ms
      latest   0.65x 2h, 3x 8s, 3x 40ms, 10kA 40ms
    curve delayed
      earliest 1.05x 2h, 2.7x 30s, 2.7x 240ms, 25kA 240ms
      latest   1.3x 2h, 3.3x 35s, 3.3x 320ms, 25kA 320ms
    model incomer
      position fixed curve=delayed rating=160A
    model frame-100
      position full curve=dial-1.0 rating=100A
      position half curve=dial-0.5 rating=100A
    cable wire size=50mm2 k=143 rating=150A
    breaker main model=incomer set=fixed
    breaker heater under=main model=frame-100 set=full load=90A cable=wire
    arrangement normal
      fault main   1kA  4kA
      fault heater 500A 2kA

It exits with 0, with no warning:

    Suggested settings, for review: 1
      Set heater to half (now full).

    Findings: 1 now, and none with these settings.

By the study's own curve, `half` is sure to trip at 65 A, and trips on the 90 A load in 10 to 28 minutes. So the advice turns off a heater that runs today, with no fault at all. `check` at `set=half` finds nothing either, and exits with 0. Add `start 90A 3h` to the heater, and it says that the same current "may trip in 622 s".

The right answer leaves heater at `full`, reports the blackout that remains, and exits with 1. `check` at `half` should report that the load may trip it. Refusing a position whose curve begins below its rating would do too. README.md opens by saying that the command reports "breakers that a load or a motor's start may trip", and rule 13 says that a suggestion never adds an unwanted trip. The program does meet README.md's narrower definition, "a setting that's rated below its `load`". But nothing says that `rating` has to follow the dial, the study is accepted, and no owner would want this answer.

### For the owner to decide

These follow README.md and NOTES.md, but could hurt. The first two use this study:

    curve C
      earliest 1.13x 1h, 5x 1.2s, 5x 4ms, 6kA 2ms
      latest   1.45x 1h, 10x 2s, 10x 20ms, 6kA 8ms
    curve instant
      earliest 1.05x 2h, 2.7x 30s, 2.7x 10ms, 25kA 10ms
      latest   1.3x 2h, 3.3x 35s, 3.3x 50ms, 25kA 50ms
    curve delayed
      earliest 1.05x 2h, 2.7x 30s, 2.7x 80ms, 25kA 80ms
      latest   1.3x 2h, 3.3x 35s, 3.3x 140ms, 25kA 140ms
    model genset
      position fixed curve=delayed rating=110A
    model incomer
      position instant curve=instant rating=100A
      position delayed curve=delayed rating=100A
    model C16
      position fixed curve=C rating=16A
    cable bus size=35mm2 k=143 rating=125A
    breaker generator model=genset set=fixed
    breaker main under=generator model=incomer set=delayed cable=bus
    breaker heater under=main model=C16 set=fixed
    breaker lights under=main model=C16 set=fixed
    arrangement summer
      fault generator 1kA 2kA
      fault main 900A 2kA
      fault heater 200A 260A
      fault lights 170A 240A
    arrangement winter
      fault generator 1kA 3kA
      fault main 900A 3kA
      fault heater 200A 400A
      fault lights 170A 250A

1. **Should an overlap count as a blackout when the lower breaker feeds every circuit too?** A fault just below main cuts off everything, whether main or generator trips. But it counts as a blackout in each arrangement. To end those two, `suggest` sets main to `instant`, and then a shorted heater can black out the station in winter, which it can't today. The report does say that it adds that one. NOTES.md already leaves out a fault on the top breaker's own bus, "since no setting could prevent it".
2. **Should `suggest` say when it makes a blackout wider?** Put lights under generator, set main to `instant`, and lower main's least fault to 325 A in both arrangements. Main's faults can then cause a blackout from 325 A to 330 A. To end one lesser overlap, `suggest` sets main to `delayed`, and then all of them can, from 325 A to 3 kA in winter. It says "3 now, and 2 with these settings". It prints the new ranges, but nothing says that they grew.
3. **Should the current just above a cable's rating always be tested?** A fault further down starts to count there, and may be at its worst, but it's only tested from the next step or corner. At the usual steps that misses at most 0.23%. With fewer it can hide a whole finding. In the study below, `check` says that faults of 80.17 A to 85.31 A may overheat hut's cable. With `--steps 20` it says "Cables protected: 2 of 2", and exits with 0.

The study for the third:

    curve C
      earliest 1.13x 1h, 2x 12s, 5x 1.2s, 5x 4ms, 6kA 2ms
      latest   1.45x 1h, 2x 150s, 10x 2s, 10x 20ms, 6kA 8ms
    curve slow
      earliest 1.13x 2h, 10x 300s, 10x 100ms, 25kA 100ms
      latest   1.3x 2h, 11x 400s, 11x 140ms, 25kA 140ms
    model feeder
      position fixed curve=slow rating=80A
    model C50
      position fixed curve=C rating=50A
    cable feed size=16mm2 k=143 rating=80A
    cable long size=35mm2 k=143 rating=125A
    breaker hut model=feeder set=fixed cable=feed
    breaker far under=hut model=C50 set=fixed cable=long
    arrangement normal
      fault hut 1kA 3kA
      fault far 75A 300A
