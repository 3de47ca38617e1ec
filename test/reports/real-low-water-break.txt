Rating from 19 gaugings, with no flow at level 0.2
Measured range: 0.231 to 3. Any flow outside it is extrapolated.

Breakpoints
level   likely between  chance that it's only scatter
0.3367  0.315 and 0.35  under 0.0001%
0.696   0.65 and 0.76   under 0.0001%

Equations
segment  from    to      equation
1        0.231   0.3367  flow = 57.2008 * (level - 0.2)^2.79037
2        0.3367  0.696   flow = 7.63445 * (level - 0.2)^1.77834
3        0.696   3       flow = 4.76900 * (level - 0.2)^1.10728

Support (+/- is one standard error)
segment  gaugings  scatter  exponent       rated flow  support
1        6         2.6%     2.79 +/- 0.02  +/- 2.1%    fair
2        6         1.3%     1.78 +/- 0.02  +/- 1.5%    fair
3        7         1.3%     1.11 +/- 0.01  +/- 1.3%    fair

Plot on log scales (o gauging, x stray, . curve, --- breakpoint)
 level                                                   off the curve by
  3.00 |                                            .o| |      o :        |
       |                                           o. | |        :o       |
       |                                          o.  | |        :   o    |
       |                                        ..    | |        :        |
       |                                       .o     | |        o        |
  1.11 |                                      o.      | |    o   :        |
       |                                    .o        | |        :  o     |
       |                                   o.         | |       o:        |
 0.696 |---------------------------------.o.----------| |--------o--------|
       |                               .o.            | |        : o      |
  0.49 |                             .o.              | |     o  :        |
       |                          ..o                 | |        :   o    |
       |                         o.                   | |      o :        |
0.3367 |----------------------.o.---------------------| |--------:o-------|
       |                   .o..                       | |    o   :        |
  0.30 |                .o.                           | |        :    o   |
       |            .o..                              | |   o    :        |
       |         .o.                                  | |        :       o|
       |     o...                                     | |       o:        |
       |  ....                                        | |        :        |
  0.23 |o..                                           | |      o :        |
       +----------------------------------------------+ +-----------------+
        0.00350              flow                 14.9   -3.3%   0   +3.4%

Lookup table
level  flow
  0.2  0  EXTRAPOLATED
  0.4  0.4363
  0.6  1.497
  0.8  2.709
  1.0  3.725
  1.2  4.769
  1.4  5.836
  1.6  6.922
  1.8  8.025
  2.0  9.143
  2.2  10.27
  2.4  11.42
  2.6  12.57
  2.8  13.74
  3.0  14.91
