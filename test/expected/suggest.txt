Suggested settings, for review: 3
  Set main to 125A/0.3s (now 125A/0.1s).
    No cable is given for it. Check that what it feeds is still protected.
  Set science to 63A/0.1s (now 63A/instant).
  Set ice-drill to 5x (now 20x).

Findings: 6 now, and none with these settings.

Pairs passed: 11 of 11, with a margin of 10 ms
Cables protected: 7 of 7 (none is given for 1 breaker)
Currents evaluated: 6,176
