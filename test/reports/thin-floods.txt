Rating from 22 gaugings, with no flow at level 0.2
Measured range: 0.352 to 3.27. Any flow outside it is extrapolated.

Breakpoints
level  likely between   chance that it's only scatter
0.7    0.641 and 0.723  under 0.0001%
1.8    given            not tested

Equations
segment  from   to    equation
1        0.352  0.7   flow = 8.06026 * (level - 0.2)^1.80320
2        0.7    1.8   flow = 4.92783 * (level - 0.2)^1.09332
3        1.8    3.27  flow = 2.05754 * (level - 0.2)^2.95158

Support (+/- is one standard error)
segment  gaugings  scatter  exponent       rated flow  support
1        12        1.9%     1.80 +/- 0.01  +/- 1.0%    good
2        8         0.9%     1.09 +/- 0.02  +/- 1.2%    good
3        2         0.9%     2.95           -           weak

Plot on log scales (o gauging, x stray, . curve, --- breakpoint)
level                                                   off the curve by
 3.27 |                                           ..o| |       o:        |
      |                                       .....  | |        :        |
      |                                    ....      | |        :        |
      |                                ...o          | |        : o      |
  1.8 |-----------------------------...--------------| |--------:--------|
 1.65 |                           o.                 | |      o :        |
      |                          o.                  | |        :oo      |
      |                        ...                   | |        :        |
      |                       .o                     | |      o o        |
      |                      ..                      | |        :        |
 0.88 |                    .o.                       | |        :  o     |
      |                   .o                         | |    o   :        |
  0.7 |-----------------.oo--------------------------| |--------:o----o--|
      |               .o.                            | |    o   :    o   |
      |             o..                              | |   o    :        |
 0.52 |          .o..                                | |       o:        |
      |        oo.                                   | | o      :   o    |
      |      o.o                                     | |  o     :    o   |
      |    ..                                        | |        :        |
      | .o.                                          | |       o:        |
 0.35 |oo                                            | |       o:       o|
      +----------------------------------------------+ +-----------------+
       0.269                flow                 56.4   -2.8%   0   +2.9%

Lookup table
level  flow
  0.2  0  EXTRAPOLATED
  0.4  0.4426
  0.6  1.544
  0.8  2.819
  1.0  3.861
  1.2  4.928
  1.4  6.015
  1.6  7.119
  1.8  8.238
  2.0  11.66
  2.2  15.92
  2.4  21.09
  2.6  27.26
  2.8  34.53
  3.0  42.97
  3.2  52.68
  3.4  63.73  EXTRAPOLATED
