Faults below ice-drill

  10000 s |           11111           2222     33333
          |           11111           2222      3333
          |           111111          22222     3333
   1000 s |\\          111111         22222     33333
          |  \\\\\      111111         2222      3333
          |       \\\\\ 1111111        22222     33333
    100 s |            \\\\111111       222222222 333333333
          |               1\\\\\111         222222222 333333333
          |               111111\\\\\           2222222   3333333
          |                 111111111\\\\\         2222      3333
     10 s |                   111111111111\\\\\    2222      3333
          |                      11111111111111\\\\++22      3333
          |                          11111111111111\\\\\111113333
      1 s |                               111111111++++1\\\\\+++3
          |                                     111++++111111\\\\\
          |                                        22++111111+++3 \\\\\
          |                                        22++111111+++3333333\\\\33
   100 ms |                                        22++111111+++33333333333\\
          |                                        22+++++++++++2222222222222
          |                                        22++++++++++++++++++++++++
    10 ms |                                        22++++++++++++++++++++++++
          |                                          111111111111111111111111
          |                                             111111111111111111111
     1 ms |
          +'--------------------------------'-------------------------------'
         10 A                             100 A                           1 kA
                                                 !!#############XXXXXXXXXXXX two-generators

  1 ice-drill (20x)
  2 science (63A/instant)
  3 main (125A/0.1s)
  \ the limit of cable 2.5-pvc
  + bands that share a cell
  = fault currents   X overlap   ! unprotected   # both
