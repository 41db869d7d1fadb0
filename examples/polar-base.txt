# A small polar base with two generators. The curves are made up: use your makers' data.

margin 10ms

# Miniature breakers, which have no dials.
curve B
  earliest 1.13x 1h, 1.5x 40s, 2x 12s, 3x 3.5s, 3x 4ms, 6kA 2ms
  latest   1.45x 1h, 2x 150s, 3x 25s, 5x 7s, 5x 20ms, 6kA 8ms
curve C
  earliest 1.13x 1h, 1.5x 40s, 2x 12s, 3x 3.5s, 5x 1.2s, 5x 4ms, 6kA 2ms
  latest   1.45x 1h, 2x 150s, 3x 25s, 5x 7s, 10x 2s, 10x 20ms, 6kA 8ms
curve D
  earliest 1.13x 1h, 1.5x 40s, 2x 12s, 3x 3.5s, 10x 0.4s, 10x 4ms, 6kA 2ms
  latest   1.45x 1h, 2x 150s, 3x 25s, 5x 7s, 20x 1.2s, 20x 20ms, 6kA 8ms

# Electronic trip units, with a short-time pickup at 3 times the rating.
curve instant
  earliest 1.05x 2h, 1.2x 200s, 2.7x 30s, 2.7x 10ms, 25kA 10ms
  latest   1.3x 2h, 1.5x 200s, 3.3x 35s, 3.3x 50ms, 25kA 50ms
curve delay-100
  earliest 1.05x 2h, 1.2x 200s, 2.7x 30s, 2.7x 80ms, 25kA 80ms
  latest   1.3x 2h, 1.5x 200s, 3.3x 35s, 3.3x 140ms, 25kA 140ms
curve delay-300
  earliest 1.05x 2h, 1.2x 200s, 2.7x 30s, 2.7x 240ms, 25kA 240ms
  latest   1.3x 2h, 1.5x 200s, 3.3x 35s, 3.3x 320ms, 25kA 320ms

model B10
  position fixed curve=B rating=10A
model C16
  position fixed curve=C rating=16A
model motor-20
  position 5x  curve=B rating=20A
  position 10x curve=C rating=20A
  position 20x curve=D rating=20A
model feeder-63
  position 50A/instant curve=instant   rating=50A
  position 50A/0.1s    curve=delay-100 rating=50A
  position 63A/instant curve=instant   rating=63A
  position 63A/0.1s    curve=delay-100 rating=63A
  position 63A/0.3s    curve=delay-300 rating=63A
model incomer-160
  position 125A/instant curve=instant   rating=125A
  position 125A/0.1s    curve=delay-100 rating=125A
  position 125A/0.3s    curve=delay-300 rating=125A
  position 160A/0.3s    curve=delay-300 rating=160A

cable 1.5-pvc size=1.5mm2 k=115 rating=17A
cable 2.5-pvc size=2.5mm2 k=115 rating=24A
cable 16-xlpe size=16mm2  k=143 rating=80A

breaker main                    model=incomer-160 set=125A/0.1s   load=110A
breaker living    under=main    model=feeder-63   set=63A/0.1s    load=55A cable=16-xlpe
breaker heater    under=living  model=C16         set=fixed       cable=2.5-pvc
breaker lights    under=living  model=B10         set=fixed       cable=1.5-pvc
breaker science   under=main    model=feeder-63   set=63A/instant load=40A cable=16-xlpe
breaker freezer   under=science model=C16         set=fixed       cable=2.5-pvc
breaker ice-drill under=science model=motor-20    set=20x         load=18A cable=2.5-pvc
breaker radio     under=main    model=B10         set=fixed       cable=1.5-pvc

arrangement two-generators
  fault main      1000A 2.4kA
  fault living    700A  2.2kA
  fault heater    260A  1.4kA
  fault lights    140A  1.2kA
  fault science   520A  2.2kA
  fault freezer   240A  900A
  fault ice-drill 150A  900A
  fault radio     180A  1.3kA

# In winter one generator runs, and the science hut is shut.
arrangement one-generator
  fault main    550A 1.2kA
  fault living  420A 1.1kA
  fault heater  210A 850A
  fault lights  120A 780A
  fault radio   150A 900A
  off science
