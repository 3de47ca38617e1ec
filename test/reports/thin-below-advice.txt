Rating from 21 gaugings, with no flow at level 0.2
Measured range: 0.262 to 1.262. Any flow outside it is extrapolated.

Breakpoints
level  likely between   chance that it's only scatter
0.35   given            not tested
0.484  0.456 and 0.531  under 0.0001%

Equations
segment  from   to     equation
1        0.262  0.35   flow = 7.45469 * (level - 0.2)^2.69751
2        0.35   0.484  flow = 24.0848 * (level - 0.2)^3.31567
3        0.484  1.262  flow = 5.10038 * (level - 0.2)^2.08252

Support (+/- is one standard error)
segment  gaugings  scatter  exponent       rated flow  support
1        1         -        2.70           -           weak
2        12        3.4%     3.32 +/- 0.07  +/- 2.7%    fair
3        8         3.0%     2.08 +/- 0.03  +/- 2.2%    good

Plot on log scales (o gauging, x stray, . curve, --- breakpoint)
level                                                   off the curve by
 1.26 |                                            .o| | o      :        |
      |                                          oo. | |        :o  o    |
      |                                        .o.   | |        :   o    |
      |                                       ..     | |        :        |
      |                                     ..       | |        :        |
 0.72 |                                   ...        | |        :        |
      |                                 o..          | |        : o      |
      |                               oo.            | |        o o      |
      |                             .o.              | |   o    :        |
0.484 |---------------------------...----------------| |--------:--------|
 0.46 |                        oo..                  | | o     oo   o    |
      |                      .oo                     | |      o o o      |
      |                   .o.o                       | |        :      oo|
      |                ..o                           | |  o  oo :        |
 0.35 |-------------...------------------------------| |--------:--------|
 0.33 |           ...                                | |        :        |
      |        ....                                  | |        :        |
      |      ...                                     | |        :        |
      |    ...                                       | |        :        |
      | ...                                          | |        :        |
 0.26 |o.                                            | |        o        |
      +----------------------------------------------+ +-----------------+
       0.00412              flow                 5.78   -5.4%   0   +5.7%

Lookup table
level  flow
  0.4  0.1159
  0.8  1.760
  1.2  5.100
