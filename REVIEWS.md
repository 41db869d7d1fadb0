# Reviews

## 2027-01-09, at fc627bb

One bug, and three questions for the owner.

### What I tried

- About 78,000 random stations of 2 to 25 breakers, with up to 200 positions each, starts, loads, breakers that are off, and rare arrangements. I compared them with a separate model that I wrote from README.md and NOTES.md: each finding's kind, breakers and arrangement, the totals of pairs and cables, the exit code, the safety rules and the settings in `draw --suggested`. For about 68,000 it also tried every allowed set of changes. Only the "Left" lines disagreed, and never in the 11,000 stations that I ran with the word `rare` left out.
- The example cut short at every byte, given twice, with CR LF, and with odd names. A report piped back in, a full disk, and `--svg` aimed at the study through links and standard input. Starts at every power of ten of current and time. A study that's cut between two arrangements reads as a whole one, which nothing could tell.
- 150,000 breakers (0.3 s), 50 and 51 breakers with 405 positions and a rare arrangement (0.2 s), and 30 with 3,645 positions (up to 9 s, or 1 GB).

### Bug: a "Left" line names a position that takes away another cable's last protection

Run `suggest` on this study:

    curve B
      earliest 1.13x 1h, 3x 3.5s, 3x 4ms, 6kA 2ms
      latest   1.45x 1h, 5x 7s, 5x 20ms, 6kA 8ms
    curve D
      earliest 1.13x 1h, 10x 0.4s, 10x 4ms, 6kA 2ms
      latest   1.45x 1h, 20x 1.2s, 20x 20ms, 6kA 8ms
    curve delayed
      earliest 1.05x 2h, 2.7x 30s, 2.7x 240ms, 25kA 240ms
      latest   1.3x 2h, 3.3x 35s, 3.3x 320ms, 25kA 320ms
    curve quick
      earliest 1.05x 2h, 9x 4s, 9x 40ms, 25kA 40ms
      latest   1.3x 2h, 11x 5s, 11x 80ms, 25kA 80ms
    model feeder
      position delayed curve=delayed rating=50A
      position quick   curve=quick   rating=50A
    model motor
      position 5x  curve=B rating=16A
      position 20x curve=D rating=16A
    cable thick size=16mm2  k=115 rating=68A
    cable thin  size=1.5mm2 k=115 rating=17A
    breaker hut model=feeder set=delayed cable=thick
      start 500A 100ms
    breaker pump under=hut model=motor set=20x cable=thin
    arrangement normal
      fault hut  1kA  4kA
      fault pump 400A 900A
    arrangement emergency rare
      fault hut  600A 900A
      fault pump 200A 300A

It prints:

    Suggested settings, for review: 0
      Left hut at delayed. Position quick would protect the cables, but may trip on a start.
      Treated as rare: emergency.

But with pump left at 20x, `quick` doesn't protect the cables. A 200 A fault below pump in the emergency arrangement may take pump 5.03 s, and its cable lasts 744 ms. Hut at `delayed` saves that cable, in 320 ms. At `quick` it may take over two minutes. So an electrician who accepts the trip on a start, and follows the line, loses the cable's last protection. A `check` at `quick` doesn't show the loss either, since it prints the same finding for that cable as before.

The right answer doesn't offer `quick` while pump stays at 20x: it either names no position, or says that pump has to move too. NOTES.md says that a "Left" line "only names a position that every other rule allows, including those that keep the protection of a cable below", and rule 10 covers a rare arrangement's faults. The program keeps to that elsewhere. Without the `start` line it only sets hut to `quick` along with pump to 5x. Without the word `rare` it prints the same "Left" line, but also sets pump to 5x, which makes the line true. The next sentence in NOTES.md, that `rare` makes no difference to those lines, can't hold as it stands.

### For the owner to decide

These follow README.md and NOTES.md, but could hurt. The first two use the study above, without its `start` line.

1. **Should a rare arrangement keep a cable unprotected every day?** Put hut at `quick`, and give pump faults of 200 A to 300 A in `normal`, and 70 A to 300 A in `emergency`. Pump's cable is unprotected in both. Setting pump to 5x would mend it in `normal`, and be no slower in `emergency`. But it wouldn't mend that one too, so rule 2 bars it. `suggest` changes nothing, and no line names the position. With `emergency` deleted, it sets pump to 5x.
2. **Should a cable that's only unprotected in a rare arrangement be mended when that costs nothing?** This is the open question in NOTES.md. Lower hut's most current in `normal` to 3 kA. `suggest` changes nothing, and leaves an unprotected cable and a blackout in `emergency`. Setting pump to 5x would end both and add no finding, but the report doesn't say so.
3. **Should a breaker be judged by the loads below it?** A 50 A feeder with no `load`, above a 63 A heater with `load=60A`, passes `check` with exit code 0 if their bands are apart at the fault currents. With `start 60A 3h` on the heater, the same current is reported as tripping the feeder in 3317 s.
