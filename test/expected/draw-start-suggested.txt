Faults below drill

  10000 s |        11111              2222
          |        11111              222222
          |         111111              222222
   1000 s |\\        1111111              222222
          |  \\\\\    11111111             222222
          |       \\\\\ 11111111             222222
    100 s |            \\\\1111111             222222
          |               1\\\\\1111            222222
          |                 1111\\\\\1            22222
          |                  11111111\\\\\         2222
     10 s |                   111111111111\\\\\    2222
          |                     111111111111111\\\\2222
          |                       11111111111111111\\\\\
      1 s |                           11111111111112222 \\\\\
          |                            *111111111112222      \\\\\
          |                             111111111112222           \\\\\
          |                             1111111111122222222222222222222\\\\22
   100 ms |                             11111111111222222222222222222222222\\
          |                             11111111111
          |                             11111111111111111111111111111
    10 ms |                             1111111111111111111111111111111111111
          |                             1111111111111111111111111111111111111
          |                                 111111111111111111111111111111111
     1 ms |
          +'--------------------------------'-------------------------------'
         10 A                             100 A                           1 kA
                                                     ================= winter

  1 drill (10x)
  2 hut (fixed)
  \ the limit of cable thin
  * a start that it carries
  + bands that share a cell
  = fault currents   X overlap   ! unprotected   # both
