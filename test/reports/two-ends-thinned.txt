Rating from 21 gaugings, with no flow at level 0.2
Measured range: 0.33 to 3.396. Any flow outside it is extrapolated.

Breakpoints
level  likely between  chance that it's only scatter
0.5    given           not tested
1.8    given           not tested

Equations
segment  from  to     equation
1        0.33  0.5    flow = 7.49729 * (level - 0.2)^2.36379
2        0.5   1.8    flow = 3.11169 * (level - 0.2)^1.63339
3        1.8   3.396  flow = 1.76586 * (level - 0.2)^2.83877

Support (+/- is one standard error)
segment  gaugings  scatter  exponent       rated flow  support
1        3         2.3%     2.36           -           weak
2        15        1.8%     1.63 +/- 0.01  +/- 1.0%    good
3        3         2.1%     2.84           -           weak

2 strays set aside
line  level  flow     rated flow
2     0.321  0.02627  0.05091  EXTRAPOLATED
22    2.955  15.89    31.36
A stray beyond the other gaugings may be the first sign of a break. Gauge there again.

Plot on log scales (o gauging, x stray, . curve, --- breakpoint)
level                                                   off the curve by
 3.40 |                                           ..o| |     o  : o      |
      |                                      x ....  | |x       :        |
      |                                     ....     | |        :        |
      |                                  ....        | |        :        |
  1.8 |-------------------------------..o.-----------| |--------:-----o--|
 1.64 |                              .o              | |    o   :        |
      |                            .o                | |    o   :  o     |
      |                          ..o                 | |        :   o    |
      |                        .oo                   | |o     o :o o     |
      |                       ..                     | |        :        |
 0.84 |                     o.                       | |        :    o   |
      |                   o..                        | |        :    o   |
      |                 .o.                          | |        :o       |
      |                oo                            | |    o  o:        |
      |              .o                              | |      o :        |
  0.5 |------------...-------------------------------| |--------:--------|
      |         .o.                                  | |        : o   o  |
      |       ...                                    | |        :        |
      |    ...                                       | |        :        |
      | ....                                         | |        :        |
 0.33 |o.                                            | |      o :        |
      +----------------------------------------------+ +-----------------+
       0.0597               flow                 48.2   -3.5%   0   +3.7%

Lookup table
level  flow
  0.2  0  EXTRAPOLATED
  0.4  0.1670
  0.6  0.6966
  0.8  1.351
  1.0  2.161
  1.2  3.112
  1.4  4.191
  1.6  5.391
  1.8  6.705
  2.0  9.367
  2.2  12.63
  2.4  16.56
  2.6  21.20
  2.8  26.61
  3.0  32.83
  3.2  39.94
  3.4  47.97  EXTRAPOLATED
