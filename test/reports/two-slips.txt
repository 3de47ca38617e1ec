Rating from 22 gaugings, with no flow at level 0.2
Measured range: 0.363 to 3.336. Any flow outside it is extrapolated.

No breakpoints. No split earned its place.

Equations
segment  from   to     equation
1        0.363  3.336  flow = 8.09585 * (level - 0.2)^1.80806

Support (+/- is one standard error)
segment  gaugings  scatter  exponent       rated flow  support
1        22        2.4%     1.81 +/- 0.01  +/- 1.1%    good

2 strays set aside
line  level  flow   rated flow
3     0.393  3.961  0.4135
5     0.434  5.84   0.5858

Plot on log scales (o gauging, x stray, . curve, --- breakpoint)
level                                                   off the curve by
 3.34 |                                            .o| |      o :        |
      |                                          o.. | |        o        |
      |                                       oo.    | |    o   :o       |
      |                                     .o.      | |    o   :        |
      |                                   ...        | |        :        |
 1.70 |                                 o.o          | |     o  :  o     |
      |                              .o.             | |        : o      |
      |                            ..o               | |        :       o|
      |                          oo.                 | |       o:o       |
      |                        ...                   | |        :        |
 0.91 |                     ..o.                     | |       o:        |
      |                   .oo                        | |        : o o    |
      |                 .o.                          | |        : o      |
      |               ...                            | |        :        |
      |            ..o.                              | |        o   o    |
 0.54 |          .o.                                 | |        o        |
      |        o..                                   | |  oo    :        |
      |      ...                                     | |        :        |
      |   .o.                   x                    | |        :o      x|
      | ...                  x                       | |        :       x|
 0.36 |o.                                            | |        o        |
      +----------------------------------------------+ +-----------------+
       0.305                flow                 63.9   -5.4%   0   +5.8%

Lookup table
level  flow
  0.2  0  EXTRAPOLATED
  0.4  0.4410
  0.6  1.544
  0.8  3.215
  1.0  5.408
  1.2  8.096
  1.4  11.26
  1.6  14.88
  1.8  18.94
  2.0  23.43
  2.2  28.35
  2.4  33.68
  2.6  39.42
  2.8  45.56
  3.0  52.09
  3.2  59.01
  3.4  66.31  EXTRAPOLATED
