Rating from 6 gaugings, with no flow at level 0.2
Measured range: 0.35 to 2.3. Any flow outside it is extrapolated.
Lines that repeat an earlier level and flow, and aren't counted again: 5, 9

No breakpoints. Finding one takes gaugings at 8 or more levels.

Equations
segment  from  to   equation
1        0.35  2.3  flow = 7.97847 * (level - 0.2)^1.79050

Support (+/- is one standard error)
segment  gaugings  scatter  exponent       rated flow  support
1        6         2.3%     1.79 +/- 0.01  +/- 1.8%    fair

Plot on log scales (o gauging, x stray, . curve, --- breakpoint)
level                                                   off the curve by
 2.30 |                                            .o| |      o :        |
      |                                          ... | |        :        |
      |                                       ...    | |        :        |
      |                                     ..o      | |        :      o |
      |                                   ...        | |        :        |
 1.29 |                                 ...          | |        :        |
      |                              o..             | |  o     :        |
      |                            ...               | |        :        |
      |                          ...                 | |        :        |
      |                        ...                   | |        :        |
 0.76 |                     ..o.                     | |        :   o    |
      |                   ...                        | |        :        |
      |                 ...                          | |        :        |
      |               ...                            | |        :        |
      |            .o..                              | |o       :        |
 0.49 |          ...                                 | |        :        |
      |        ...                                   | |        :        |
      |      ...                                     | |        :        |
      |    ..                                        | |        :        |
      | ...                                          | |        :        |
 0.35 |o.                                            | |        :   o    |
      +----------------------------------------------+ +-----------------+
       0.267                flow                 30.1   -2.6%   0   +2.7%

Lookup table
level  flow
  0.5  0.9241
  1.0  5.351
  1.5  12.76
  2.0  22.86
  2.5  35.45  EXTRAPOLATED
