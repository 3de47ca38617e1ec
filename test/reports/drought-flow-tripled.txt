Rating from 30 gaugings, with no flow at level 0.2
Measured range: 0.326 to 2.746. Any flow outside it is extrapolated.

Breakpoints
level  likely between   chance that it's only scatter
0.754  0.627 and 0.847  under 0.0001%
1.763  1.433 and 2.153  under 0.0001%

Equations
segment  from   to     equation
1        0.326  0.754  flow = 7.50451 * (level - 0.2)^1.75155
2        0.754  1.763  flow = 4.96713 * (level - 0.2)^1.05282
3        1.763  2.746  flow = 2.11778 * (level - 0.2)^2.96160

Support (+/- is one standard error)
segment  gaugings  scatter  exponent       rated flow  support
1        15        5.7%     1.75 +/- 0.03  +/- 2.8%    fair
2        10        3.5%     1.05 +/- 0.06  +/- 4.3%    fair
3        5         3.4%     2.96 +/- 0.22  +/- 7.2%    weak

1 stray set aside
line  level  flow    rated flow
32    0.243  0.0839  0.03032  EXTRAPOLATED
A stray beyond the other gaugings may be the first sign of a break. Gauge there again.

Plot on log scales (o gauging, x stray, . curve, --- breakpoint)
level                                                   off the curve by
 2.75 |                                           ..o| |        :o       |
      |                                       .oo.   | |     o  : o      |
      |                                   ...o.      | |      o :o       |
1.763 |--------------------------------....----------| |--------:--------|
      |                              ...             | |        :        |
 1.40 |                             .o               | |        :  o     |
      |                            oo                | |     oo :        |
      |                           oo                 | |      o : o      |
      |                         .o                   | |        : o      |
      |                        o.                    | |       o:  o     |
0.754 |----------------------.o----------------------| |-----o--:--------|
      |                    oo.                       | |      o :        |
      |                 .o.                          | |    o   :        |
      |               .o.o                           | |        :     o o|
      |             .o.                              | |    o   o        |
 0.47 |          ..o                                 | |      o :       o|
      |        .o.                                   | | o     o:        |
      |      ...                                     | |        :        |
      |   ...                                        | |        :        |
      | oo.                                          | |     oo :        |
 0.33 |oo                                            | |        : o      |
      +----------------------------------------------+ +-----------------+
       0.199                flow                 34.2   -9.7%   0    +11%

Lookup table
level  flow
  0.2  0  EXTRAPOLATED
  0.4  0.4478
  0.6  1.508
  0.8  2.901
  1.0  3.927
  1.2  4.967
  1.4  6.018
  1.6  7.079
  1.8  8.519
  2.0  12.08
  2.2  16.50
  2.4  21.88
  2.6  28.31
  2.8  35.88  EXTRAPOLATED
