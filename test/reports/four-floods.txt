Rating from 24 gaugings, with no flow at level 0.2
Measured range: 0.352 to 3.27. Any flow outside it is extrapolated.

Breakpoints
level  likely between   chance that it's only scatter
0.7    0.641 and 0.723  under 0.0001%
1.783  1.58 and 1.985   under 0.0001%

Equations
segment  from   to     equation
1        0.352  0.7    flow = 8.06026 * (level - 0.2)^1.80320
2        0.7    1.783  flow = 4.92905 * (level - 0.2)^1.09368
3        1.783  3.27   flow = 2.12842 * (level - 0.2)^2.92195

Support (+/- is one standard error)
segment  gaugings  scatter  exponent       rated flow  support
1        12        1.9%     1.80 +/- 0.01  +/- 1.0%    good
2        8         0.9%     1.09 +/- 0.02  +/- 1.1%    good
3        4         0.7%     2.92 +/- 0.04  +/- 1.6%    weak

Plot on log scales (o gauging, x stray, . curve, --- breakpoint)
level                                                   off the curve by
 3.27 |                                           ..o| |       o:        |
      |                                       .o...  | |        : o      |
      |                                    ....      | |        :        |
      |                                ...o          | |       o:        |
1.783 |-----------------------------...o-------------| |--------o--------|
 1.65 |                           o.                 | |      o :        |
      |                          o.                  | |        :oo      |
      |                        ...                   | |        :        |
      |                       .o                     | |      o o        |
      |                      ..                      | |        :        |
 0.88 |                    .o                        | |        :  o     |
      |                   .o                         | |    o   :        |
  0.7 |-----------------.oo--------------------------| |--------:o----o--|
      |               .o.                            | |    o   :    o   |
      |             o..                              | |   o    :        |
 0.52 |          .o..                                | |       o:        |
      |        oo.                                   | | o      :   o    |
      |      o.o                                     | |  o     :    o   |
      |    ..                                        | |        :        |
      | .o.                                          | |       o:        |
 0.35 |oo                                            | |       o:       o|
      +----------------------------------------------+ +-----------------+
       0.269                flow                 56.4   -2.8%   0   +2.9%

Lookup table
level  flow
  0.2  0  EXTRAPOLATED
  0.4  0.4426
  0.6  1.544
  0.8  2.819
  1.0  3.862
  1.2  4.929
  1.4  6.017
  1.6  7.122
  1.8  8.404
  2.0  11.86
  2.2  16.13
  2.4  21.31
  2.6  27.48
  2.8  34.72
  3.0  43.12
  3.2  52.75
  3.4  63.69  EXTRAPOLATED
