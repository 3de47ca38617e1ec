Rating from 20 gaugings, with no flow at level 0.2
Measured range: 0.352 to 1.58. Any flow outside it is extrapolated.

Breakpoints
level  likely between   chance that it's only scatter
0.7    0.641 and 0.723  under 0.0001%

Equations
segment  from   to    equation
1        0.352  0.7   flow = 8.06026 * (level - 0.2)^1.80320
2        0.7    1.58  flow = 4.92783 * (level - 0.2)^1.09332

Support (+/- is one standard error)
segment  gaugings  scatter  exponent       rated flow  support
1        12        1.9%     1.80 +/- 0.01  +/- 1.0%    good
2        8         0.9%     1.09 +/- 0.02  +/- 1.2%    good

2 strays set aside
line  level  flow   rated flow
22    2.218  16.48  10.62  EXTRAPOLATED
23    3.27   56.22  16.80  EXTRAPOLATED
A stray beyond the other gaugings may be the first sign of a break. Gauge there again.

Plot on log scales (o gauging, x stray, . curve, --- breakpoint)
level                                                   off the curve by
 1.58 |                                            .o| |      o :        |
      |                                           o. | |        :oo      |
      |                                         ..   | |        :        |
      |                                       oo.    | |      o o        |
      |                                      ..      | |        :        |
 1.00 |                                    ..        | |        :        |
      |                                  .o.         | |        :  o     |
      |                                 ..           | |        :        |
      |                               .o             | |    o   :        |
  0.7 |-----------------------------.o.--------------| |--------:o-------|
 0.66 |                          o..o                | |    o   :    oo  |
      |                       ....                   | |        :        |
      |                     o..                      | |   o    :        |
      |                  ...                         | |        :        |
      |                .o.                           | |       o:        |
 0.46 |            .ooo                              | | o      :   oo   |
      |          o..                                 | |  o     :        |
      |       ....                                   | |        :        |
      |     ...                                      | |        :        |
      | ...o                                         | |       o:        |
 0.35 |o.o                                           | |       o:       o|
      +----------------------------------------------+ +-----------------+
       0.269                flow                 7.01   -2.8%   0   +2.9%

Lookup table
level  flow
  0.3  0.1268  EXTRAPOLATED
  0.4  0.4426
  0.5  0.9194
  0.6  1.544
  0.7  2.310
  0.8  2.819
  0.9  3.337
  1.0  3.861
  1.1  4.392
  1.2  4.928
  1.3  5.469
  1.4  6.015
  1.5  6.565
  1.6  7.119  EXTRAPOLATED
