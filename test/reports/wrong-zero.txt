Rating from 20 gaugings, with no flow at level 0.18
Measured range: 0.321 to 2.533. Any flow outside it is extrapolated.

Breakpoints
level  likely between   chance that it's only scatter
0.537  0.468 and 0.697  0.0015%
Check --zero: fewer breakpoints fit these gaugings about as well if flow stops at level 0.2.

Equations
segment  from   to     equation
1        0.321  0.537  flow = 8.91099 * (level - 0.18)^1.98968
2        0.537  2.533  flow = 7.66364 * (level - 0.18)^1.84328

Support (+/- is one standard error)
segment  gaugings  scatter  exponent       rated flow  support
1        8         0.8%     1.99 +/- 0.01  +/- 0.7%    good
2        12        0.7%     1.84 +/- 0.01  +/- 0.6%    good

Plot on log scales (o gauging, x stray, . curve, --- breakpoint)
level                                                   off the curve by
 2.53 |                                            .o| |  o     :        |
      |                                          o.. | |     o  :        |
      |                                        ..    | |        :        |
      |                                     ..o      | |        o        |
      |                                   ..o        | |        : o      |
 1.34 |                                 .o.          | |        :  o     |
      |                               o..            | |        :   o    |
      |                             o..              | |        :    o   |
      |                          ...                 | |        :        |
      |                        ..o                   | |        :   o    |
 0.76 |                      ..o                     | |        :  o     |
      |                    .o.                       | |        o        |
      |                  .o.                         | |     o  :        |
0.537 |----------------.o.---------------------------| |o-------:--------|
      |             .o.                              | | o      :        |
 0.46 |           .o.                                | |       o:        |
      |        ..o                                   | |        :  o     |
      |      ..o                                     | |        :    o   |
      |    o.o                                       | |        :  o o   |
      | .o.                                          | |       o:        |
 0.32 |o.                                            | |o       :        |
      +----------------------------------------------+ +-----------------+
       0.179                flow                 37.1   -1.2%   0   +1.2%

Lookup table
level  flow
  0.2  0.003711  EXTRAPOLATED
  0.4  0.4381
  0.6  1.549
  0.8  3.175
  1.0  5.316
  1.2  7.949
  1.4  11.06
  1.6  14.63
  1.8  18.65
  2.0  23.11
  2.2  28.01
  2.4  33.33
  2.6  39.08  EXTRAPOLATED
