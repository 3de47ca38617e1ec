Rating from 80 gaugings, with no flow at level 0.2
Measured range: 0.325 to 3.16. Any flow outside it is extrapolated.

Breakpoints
level  likely between   chance that it's only scatter
0.705  0.672 and 0.757  under 0.0001%
1.797  1.619 and 1.861  under 0.0001%

Equations
segment  from   to     equation
1        0.325  0.705  flow = 8.02886 * (level - 0.2)^1.80005
2        0.705  1.797  flow = 4.90264 * (level - 0.2)^1.07805
3        1.797  3.16   flow = 1.98011 * (level - 0.2)^3.01475

Support (+/- is one standard error)
segment  gaugings  scatter  exponent       rated flow  support
1        36        3.1%     1.80 +/- 0.01  +/- 1.0%    good
2        28        2.9%     1.08 +/- 0.02  +/- 1.1%    good
3        16        2.6%     3.01 +/- 0.04  +/- 1.6%    good

1 stray set aside
line  level  flow   rated flow
82    5.622  160.7  323.6  EXTRAPOLATED
A stray beyond the other gaugings may be the first sign of a break. Gauge there again.

Plot on log scales (o gauging, x stray, . curve, --- breakpoint)
level                                                   off the curve by
 3.16 |                                           .oo| |    o ooo o      |
      |                                       .ooo.  | |     ooo:oo    o |
      |                                    ..o.      | |        :    o   |
      |                                oo..          | |      o :   o    |
1.797 |------------------------------oo--------------| |----o---o--------|
 1.54 |                            oo                | |    oo o:o   o   |
      |                           oo                 | |     o  :  o o   |
      |                         oo.                  | |      o :     o  |
      |                        o.                    | |       o:        |
      |                       oo                     | |   oo   o o o    |
 0.81 |                     ooo                      | |  o  o  oo  oo   |
0.705 |--------------------oo------------------------| |---oo---:--o-----|
      |                 .o.o                         | |        oo  oo   |
      |               o.o                            | |   o o o:        |
      |             .o.                              | |o       oo     o |
 0.48 |           oo.                                | |   oo  o:        |
      |         ooo                                  | |        :o oo o  |
      |      .oo                                     | |    o   o  oo    |
      |    .o.                                       | |        :o       |
      |  ooo                                         | |  o  o o:o oo    |
 0.33 |oo                                            | | o      :o       |
      +----------------------------------------------+ +-----------------+
       0.179                flow                 52.2   -6.3%   0   +6.7%

Lookup table
level  flow
  0.2  0  EXTRAPOLATED
  0.4  0.4431
  0.6  1.543
  0.8  2.827
  1.0  3.854
  1.2  4.903
  1.4  5.967
  1.6  7.046
  1.8  8.167
  2.0  11.65
  2.2  16.00
  2.4  21.33
  2.6  27.73
  2.8  35.30
  3.0  44.13
  3.2  54.34  EXTRAPOLATED
