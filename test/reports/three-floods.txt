Rating from 20 gaugings, with no flow at level 0.2
Measured range: 0.369 to 1.412. Any flow outside it is extrapolated.

No breakpoints. No split earned its place.

Equations
segment  from   to     equation
1        0.369  1.412  flow = 8.01162 * (level - 0.2)^1.60573

Support (+/- is one standard error)
segment  gaugings  scatter  exponent       rated flow  support
1        20        2.4%     1.61 +/- 0.01  +/- 1.3%    good

3 strays set aside
line  level  flow   rated flow
22    2.67   68.88  34.22  EXTRAPOLATED
23    2.829  80.6   37.83  EXTRAPOLATED
24    3.146  111.2  45.41  EXTRAPOLATED
A stray beyond the other gaugings may be the first sign of a break. Gauge there again.

Plot on log scales (o gauging, x stray, . curve, --- breakpoint)
level                                                   off the curve by
 1.41 |                                            .o| |      o :        |
      |                                          ... | |        :        |
      |                                       ...    | |        :        |
      |                                     ...      | |        :        |
      |                                   ...        | |        :        |
 0.94 |                                 o.o          | |     oo :        |
      |                              .o.             | |        : o      |
      |                            o..               | |      o :        |
      |                          .o.                 | |        :o      o|
      |                        o..                   | |        : o      |
 0.65 |                     .oo                      | |        oo       |
      |                   .o.                        | |    o   :        |
      |                 .o.                          | |        :    o   |
      |               .oo                            | |     o  :  o     |
      |             ..                               | |        :        |
 0.48 |          .o.                                 | |   o    :        |
      |        .o.                                   | |        :   o    |
      |      .o.                                     | |        o        |
      |   ...o                                       | |      o :        |
      | .o.                                          | |       o:        |
 0.37 |o.                                            | |       o:        |
      +----------------------------------------------+ +-----------------+
       0.457                flow                 10.9   -5.5%   0   +5.8%

Lookup table
level  flow
  0.3  0.1986  EXTRAPOLATED
  0.4  0.6045
  0.5  1.159
  0.6  1.840
  0.7  2.632
  0.8  3.528
  0.9  4.518
  1.0  5.599
  1.1  6.765
  1.2  8.012
  1.3  9.337
  1.4  10.74
  1.5  12.21  EXTRAPOLATED
