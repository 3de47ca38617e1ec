Rating from 23 gaugings, with no flow at level 0.2
Measured range: 0.25 to 3.1. Any flow outside it is extrapolated.

Breakpoints
level  likely between  chance that it's only scatter
0.45   given           not tested
2      given           not tested

Equations
segment  from  to    equation
1        0.25  0.45  flow = 7.85809 * (level - 0.2)^2.79270
2        0.45  2     flow = 1.52144 * (level - 0.2)^1.60833
3        2     3.1   flow = 0.707212 * (level - 0.2)^2.91167

Support (+/- is one standard error)
segment  gaugings  scatter  exponent       rated flow  support
1        2         0.5%     2.79           -           weak
2        20        2.4%     1.61 +/- 0.01  +/- 1.3%    good
3        1         -        2.91           -           weak

Plot on log scales (o gauging, x stray, . curve, --- breakpoint)
level                                                   off the curve by
 3.10 |                                            .o| |        o        |
      |                                         ...  | |        :        |
    2 |--------------------------------------...-----| |--------:--------|
      |                                    .oo       | |       o:o  o    |
      |                                   ..         | |        :        |
 1.25 |                                 .o           | |    o   : o      |
      |                               ooo            | |      oo:oo      |
      |                              o.              | |   o    o        |
      |                            .o.               | |        o   o    |
      |                          oo.                 | |     oo :o       |
 0.58 |                         oo                   | |     o o:       o|
      |                       ...                    | |        :        |
 0.45 |---------------------...----------------------| |--------:--------|
      |                  ....                        | |        :        |
      |               ....                           | |        :        |
 0.34 |             ...                              | |        :        |
      |          .o.                                 | |       o:        |
      |       ....                                   | |        :        |
      |    ....                                      | |        :        |
      | ....                                         | |        :        |
 0.25 |o.                                            | |        o        |
      +----------------------------------------------+ +-----------------+
       0.00183              flow                 15.7   -5.9%   0   +6.3%

Lookup table
level  flow
  0.2  0  EXTRAPOLATED
  0.5  0.2194
  0.8  0.6690
  1.1  1.284
  1.4  2.040
  1.7  2.921
  2.0  3.916
  2.3  6.134
  2.6  9.049
  2.9  12.75
  3.2  17.33  EXTRAPOLATED
  3.5  22.87  EXTRAPOLATED
