Rating from 30 gaugings, with no flow at level 0.2
Measured range: 0.297 to 2.855. Any flow outside it is extrapolated.

Breakpoints
level  likely between   chance that it's only scatter
0.524  0.388 and 0.536  under 0.0001%
1.8    given            not tested

Equations
segment  from   to     equation
1        0.297  0.524  flow = 6.89372 * (level - 0.2)^2.32909
2        0.524  1.8    flow = 3.07064 * (level - 0.2)^1.61150
3        1.8    2.855  flow = 1.71091 * (level - 0.2)^2.85588

Support (+/- is one standard error)
segment  gaugings  scatter  exponent       rated flow  support
1        5         2.3%     2.33 +/- 0.02  +/- 1.8%    fair
2        21        1.4%     1.61 +/- 0.01  +/- 0.9%    good
3        4         0.8%     2.86 +/- 0.10  +/- 4.0%    weak

Plot on log scales (o gauging, x stray, . curve, --- breakpoint)
level                                                   off the curve by
 2.85 |                                            .o| |       o:        |
      |                                        .o.o  | |       oo o      |
      |                                     ....     | |        :        |
  1.8 |-----------------------------------...--------| |--------:--------|
      |                                 .o           | |        : o      |
 1.36 |                               o..            | |      o :        |
      |                              oo              | |    o   :  oo    |
      |                            oo                | |    o  oo   o    |
      |                          ..                  | |        :        |
      |                        oo.                   | |  o   ooo o      |
 0.71 |                      .oo                     | |   o    :  o     |
      |                     oo                       | |    o   :  o     |
      |                   o.                         | |        : o      |
0.524 |-----------------.oo--------------------------| |----o---o----o---|
      |              ...                             | |        :        |
 0.42 |           ....                               | |        :        |
      |         .o.                                  | |        :       o|
      |      ....                                    | |        :        |
      |    .o.                                       | |       o:        |
      |  ...                                         | |        :        |
 0.30 |o.                                            | |     o  :        |
      +----------------------------------------------+ +-----------------+
       0.0297               flow                 27.8   -3.3%   0   +3.4%

Lookup table
level  flow
  0.2  0  EXTRAPOLATED
  0.4  0.1624
  0.6  0.7014
  0.8  1.348
  1.0  2.143
  1.2  3.071
  1.4  4.119
  1.6  5.281
  1.8  6.549
  2.0  9.168
  2.2  12.39
  2.4  16.26
  2.6  20.85
  2.8  26.20
  3.0  32.38  EXTRAPOLATED
