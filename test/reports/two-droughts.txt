Rating from 20 gaugings, with no flow at level 0.2
Measured range: 0.546 to 1.867. Any flow outside it is extrapolated.

No breakpoints. No split earned its place.

Equations
segment  from   to     equation
1        0.546  1.867  flow = 1.52144 * (level - 0.2)^1.60833

Support (+/- is one standard error)
segment  gaugings  scatter  exponent       rated flow  support
1        20        2.4%     1.61 +/- 0.01  +/- 1.0%    good

2 strays set aside
line  level  flow      rated flow
22    0.25   0.001832  0.01230  EXTRAPOLATED
23    0.309  0.01604   0.04306  EXTRAPOLATED
A stray beyond the other gaugings may be the first sign of a break. Gauge there again.

Plot on log scales (o gauging, x stray, . curve, --- breakpoint)
level                                                   off the curve by
 1.87 |                                           ..o| |        :   o    |
      |                                         oo.  | |       o:        |
      |                                       ..o    | |        :o       |
      |                                     ...      | |        :        |
      |                                  ...         | |        :        |
 1.33 |                                o..           | |    o   :        |
      |                              .o.             | |        : o      |
      |                            o..               | |        : o      |
      |                          ...                 | |        :        |
      |                       .oo                    | |      oo:        |
 0.96 |                     ..o                      | |        :o       |
      |                  oo..                        | |   o    o        |
      |                 ...                          | |        :        |
      |               o..                            | |        :   o    |
      |            ..o                               | |        o        |
 0.71 |          ...                                 | |        :        |
      |        o..                                   | |      o :o       |
      |     o...                                     | |     o  :        |
      |   .o..                                       | |       o:        |
      | .o.                                          | |     o  :        |
 0.55 |.o                                            | |        :       o|
      +----------------------------------------------+ +-----------------+
       0.276                flow                 3.56   -5.9%   0   +6.3%

Lookup table
level  flow
  0.5  0.2194  EXTRAPOLATED
  0.6  0.3485
  0.7  0.4990
  0.8  0.6690
  0.9  0.8573
  1.0  1.063
  1.1  1.284
  1.2  1.521
  1.3  1.773
  1.4  2.040
  1.5  2.320
  1.6  2.614
  1.7  2.921
  1.8  3.240
  1.9  3.572  EXTRAPOLATED
