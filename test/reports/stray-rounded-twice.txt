Rating from 24 gaugings, with no flow at level 0.2
Measured range: 0.363 to 3.336. Any flow outside it is extrapolated.

No breakpoints. No split earned its place.

Equations
segment  from   to     equation
1        0.363  3.336  flow = 8.08909 * (level - 0.2)^1.81121

Support (+/- is one standard error)
segment  gaugings  scatter  exponent       rated flow  support
1        24        2.4%     1.81 +/- 0.01  +/- 1.0%    good

2 strays set aside
line  level  flow     rated flow
26    0.3    0.07607  0.1249  EXTRAPOLATED
27    0.3    0.0761   0.1249  EXTRAPOLATED
A stray beyond the other gaugings may be the first sign of a break. Gauge there again.

Plot on log scales (o gauging, x stray, . curve, --- breakpoint)
level                                                   off the curve by
 3.34 |                                            .o| |      o :        |
      |                                          o.. | |        o        |
      |                                       oo.    | |    o   o        |
      |                                     .o.      | |   o    :        |
      |                                   ...        | |        :        |
 1.70 |                                 o.o          | |     o  :  o     |
      |                              .o.             | |        : o      |
      |                            ..o               | |        :       o|
      |                          oo.                 | |       o:o       |
      |                        ...                   | |        :        |
 0.91 |                     ..o.                     | |       o:        |
      |                   .oo                        | |        :  oo    |
      |                 .o.                          | |        : o      |
      |               ...                            | |        :        |
      |            ..o.                              | |        o   o    |
 0.54 |          .o.                                 | |        o        |
      |        o..                                   | |  o o   :        |
      |      ...                                     | |        :        |
      |   .o.o                                       | |        o o      |
      | .o.                                          | |   o    :        |
 0.36 |o.                                            | |        :o       |
      +----------------------------------------------+ +-----------------+
       0.303                flow                 64.1   -5.5%   0   +5.8%

Lookup table
level  flow
  0.2  0  EXTRAPOLATED
  0.4  0.4384
  0.6  1.539
  0.8  3.207
  1.0  5.400
  1.2  8.089
  1.4  11.25
  1.6  14.88
  1.8  18.95
  2.0  23.46
  2.2  28.39
  2.4  33.74
  2.6  39.50
  2.8  45.66
  3.0  52.22
  3.2  59.17
  3.4  66.50  EXTRAPOLATED
