# Which Breaker Trips First

`breakers` compares circuit breakers' trip curves across all likely fault currents, and finds where one fault could black out a whole station.
