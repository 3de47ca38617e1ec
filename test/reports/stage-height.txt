Rating from 20 gaugings, with no flow at level 0.2
Measured range: 0.321 to 2.533. Any flow outside it is extrapolated.

No breakpoints. No split earned its place.

Equations
segment  from   to     equation
1        0.321  2.533  flow = 8.00005 * (level - 0.2)^1.80000

Support (+/- is one standard error)
segment  gaugings  scatter  exponent       rated flow  support
1        20        0.0%     1.80 +/- 0.00  +/- 0.4%    good

Plot on log scales (o gauging, x stray, . curve, --- breakpoint)
level                                                   off the curve by
 2.53 |                                            .o| |        o        |
      |                                          o.. | |        o        |
      |                                       .o.    | |        o        |
      |                                     ...      | |        :        |
      |                                   ..o        | |        o        |
 1.31 |                                 .o.          | |        o        |
      |                              ..o             | |        o        |
      |                            .o.               | |        o        |
      |                          o..                 | |        o        |
      |                        o..                   | |        o        |
 0.73 |                     o..                      | |        o        |
      |                   ...                        | |        :        |
      |                 ..o                          | |        o        |
      |               ..o                            | |        o        |
      |            ..o.                              | |        o        |
 0.45 |          ..o                                 | |        o        |
      |        ..o                                   | |        o        |
      |      o.o                                     | |        o        |
      |    o.                                        | |        o        |
      | .o.                                          | |        o        |
 0.32 |o.                                            | |        o        |
      +----------------------------------------------+ +-----------------+
       0.179                flow                 36.8   -1.00%  0   +1.0%

Lookup table
level  flow
  0.2  0  EXTRAPOLATED
  0.4  0.4415
  0.6  1.537
  0.8  3.190
  1.0  5.354
  1.2  8.000
  1.4  11.11
  1.6  14.66
  1.8  18.64
  2.0  23.05
  2.2  27.86
  2.4  33.07
  2.6  38.68  EXTRAPOLATED
