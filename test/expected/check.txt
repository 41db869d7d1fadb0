Blackouts: 3
  With two-generators, a fault below living may trip main and cut off every circuit.
    Faults of 700 A to 2200 A.
    Worst at 700 A: living may take 140 ms, and main may trip in 80 ms.
  With one-generator, a fault below living may trip main and cut off every circuit.
    Faults of 420 A to 1100 A.
    Worst at 420 A: living may take 140 ms, and main may trip in 80 ms.
  With two-generators, a fault below ice-drill may trip main and cut off every circuit.
    Faults of 337.5 A to 400 A.
    Worst at 337.5 A: ice-drill may take 1.49 s, and main may trip in 80 ms.

Other overlaps: 2
  With two-generators, a fault below freezer may trip science and cut off 2 of 5 circuits.
    Faults of 240 A to 900 A.
    Worst at 240 A: freezer may take 18.1 ms, and science may trip in 10 ms.
  With two-generators, a fault below ice-drill may trip science and cut off 2 of 5 circuits.
    Faults of 170.1 A to 900 A.
    Worst at 170.1 A: ice-drill may take 3.56 s, and science may trip in 10 ms.

Unprotected: 1
  With two-generators, a fault below ice-drill may overheat its cable, 2.5-pvc.
    Faults of 150 A to 400 A.
    Worst at 400 A: ice-drill may take 1.2 s, and the cable lasts 517 ms.

Pairs passed: 7 of 11, with a margin of 10 ms
Cables protected: 6 of 7 (none is given for 1 breaker)
Currents evaluated: 6,176
