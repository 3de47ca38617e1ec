Rating from 5 gaugings, with no flow at level -0.4
Measured range: -0.18 to 1.3. Any flow outside it is extrapolated.

No breakpoints. Finding one takes gaugings at 8 or more levels.

Equations
segment  from   to   equation
1        -0.18  1.3  flow = 6.14620 * (level + 0.4)^1.54878

Support (+/- is one standard error)
segment  gaugings  scatter  exponent       rated flow  support
1        5         5.6%     1.55 +/- 0.03  +/- 4.7%    fair

Plot on log scales (o gauging, x stray, . curve, --- breakpoint)
level                                                   off the curve by
 1.30 |                                           ..o| |        :       o|
      |                                         ...  | |        :        |
      |                                       ...    | |        :        |
      |                                    o..       | |    o   :        |
      |                                  ...         | |        :        |
 0.62 |                                ...           | |        :        |
      |                              ...             | |        :        |
      |                            o..               | |  o     :        |
      |                         ...                  | |        :        |
      |                       ...                    | |        :        |
 0.21 |                     ...                      | |        :        |
      |                   ...                        | |        :        |
      |                 ...                          | |        :        |
      |              .o.                             | |     o  :        |
      |            ...                               | |        :        |
-0.03 |          ...                                 | |        :        |
      |        ...                                   | |        :        |
      |      ..                                      | |        :        |
      |   ...                                        | |        :        |
      | ...                                          | |        :        |
-0.18 |.o                                            | |        :    o   |
      +----------------------------------------------+ +-----------------+
       0.589                flow                 14.9   -6.2%   0   +6.6%

Lookup table
level  flow
 -0.8  0  EXTRAPOLATED
 -0.4  0  EXTRAPOLATED
  0.0  1.487
  0.4  4.350
  0.8  8.152
  1.2  12.73
  1.6  17.98  EXTRAPOLATED
