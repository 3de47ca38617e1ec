Rating from 16 gaugings, with no flow at level 0.2
Measured range: 0.36 to 3.15. Any flow outside it is extrapolated.

Breakpoints
level  likely between  chance that it's only scatter
0.7    given           not tested
1.8    given           not tested

Equations
segment  from  to    equation
1        0.36  0.7   flow = 7.94133 * (level - 0.2)^1.80428
2        0.7   1.8   flow = 4.92033 * (level - 0.2)^1.11365
3        1.8   3.15  flow = 2.05677 * (level - 0.2)^2.96946

Support (+/- is one standard error)
segment  gaugings  scatter  exponent       rated flow  support
1        5         1.9%     1.80 +/- 0.02  +/- 1.6%    fair
2        6         2.0%     1.11 +/- 0.03  +/- 2.1%    fair
3        5         1.1%     2.97 +/- 0.04  +/- 1.7%    fair

1 stray set aside
line  level  flow   rated flow
10    1.2    49.25  4.920

Plot on log scales (o gauging, x stray, . curve, --- breakpoint)
level                                                   off the curve by
 3.15 |                                           ..o| |        : o      |
      |                                       ...o.  | |     o  :        |
      |                                    ..o.      | |        : o      |
      |                                ...o          | |     o  :        |
  1.8 |-----------------------------..o--------------| |------o-:--------|
 1.62 |                           ..o                | |        o        |
      |                          .o                  | |     o  :        |
      |                        ..o                  x| |        :     o x|
      |                       .o                     | |        : o      |
      |                      o.                      | |        :     o  |
 0.89 |                    ..                        | |        :        |
      |                   .o                         | |o       :        |
  0.7 |-----------------o..--------------------------| |--------:--o-----|
      |               ...                            | |        :        |
      |             ..o                              | | o      :        |
 0.53 |          .o..                                | |        :      o |
      |        ...                                   | |        :        |
      |      ...                                     | |        :        |
      |   ...o                                       | |       o:        |
      | ...                                          | |        :        |
 0.36 |o.                                            | |       o:        |
      +----------------------------------------------+ +-----------------+
       0.290                flow                 51.5   -2.6%   0   +2.7%

Lookup table
level  flow
  0.2  0  EXTRAPOLATED
  0.4  0.4353
  0.6  1.520
  0.8  2.786
  1.0  3.838
  1.2  4.920
  1.4  6.028
  1.6  7.157
  1.8  8.304
  2.0  11.78
  2.2  16.11
  2.4  21.38
  2.6  27.68
  2.8  35.11
  3.0  43.75
  3.2  53.70  EXTRAPOLATED
