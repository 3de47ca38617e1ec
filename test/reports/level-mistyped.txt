Rating from 80 gaugings, with no flow at level 0.2
Measured range: 0.324 to 2.87. Any flow outside it is extrapolated.

Breakpoints
level  likely between   chance that it's only scatter
0.702  0.688 and 0.718  under 0.0001%

Equations
segment  from   to     equation
1        0.324  0.702  flow = 8.21315 * (level - 0.2)^1.81913
2        0.702  2.87   flow = 4.93179 * (level - 0.2)^1.07905

Support (+/- is one standard error)
segment  gaugings  scatter  exponent       rated flow  support
1        40        2.2%     1.82 +/- 0.01  +/- 0.8%    good
2        40        2.8%     1.08 +/- 0.01  +/- 1.0%    good

1 stray set aside
line  level  flow    rated flow
82    0.239  0.1867  0.02246  EXTRAPOLATED
A stray beyond the other gaugings may be the first sign of a break. Gauge there again.

Plot on log scales (o gauging, x stray, . curve, --- breakpoint)
level                                                   off the curve by
 2.87 |                                            oo| |     o o: o      |
      |                                          .oo | |        :o   o   |
      |                                         oo   | |        :o       |
      |                                       ..     | |        :        |
      |                                     .o.      | |    o   :o       |
 1.44 |                                   .oo        | |     oooooo      |
      |                                  oo          | |   o    o o  o   |
      |                                .oo           | |        oo o     |
      |                              .oo             | |     ooo:o    o o|
      |                             oo               | |    oo  :o   o   |
 0.78 |                           o..                | |        o        |
0.702 |------------------------.ooo------------------| |-----oo-o-oo-----|
      |                      ..o                     | |       oo o      |
      |                   .oo                        | |    o  o:   o    |
      |                oooo                          | |     o oo    o   |
 0.47 |             oooo                             | |    oo ooo  o    |
      |          oo..                                | |     o ooo       |
      |       o..o                                   | |    o o :        |
      |    ..o.                                      | |        :o       |
      | .ooo                                         | |      ooooo o    |
 0.32 |oo                                            | |     ooooo     o |
      +----------------------------------------------+ +-----------------+
       0.184                flow                 14.4   -6.8%   0   +7.3%

Lookup table
level  flow
  0.2  0  EXTRAPOLATED
  0.4  0.4395
  0.6  1.551
  0.8  2.842
  1.0  3.876
  1.2  4.932
  1.4  6.004
  1.6  7.091
  1.8  8.190
  2.0  9.299
  2.2  10.42
  2.4  11.55
  2.6  12.68
  2.8  13.83
  3.0  14.98  EXTRAPOLATED
