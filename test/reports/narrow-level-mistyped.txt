Rating from 11 gaugings, with no flow at level 0.2
Measured range: 0.9 to 1.13. Any flow outside it is extrapolated.

No breakpoints. No split earned its place.

Equations
segment  from  to    equation
1        0.9   1.13  flow = 7.49762 * (level - 0.2)^1.53155

Support (+/- is one standard error)
segment  gaugings  scatter  exponent       rated flow  support
1        11        5.3%     1.53 +/- 0.19  +/- 3.6%    fair

1 stray set aside
line  level  flow  rated flow
13    11.8   7.98  320.0  EXTRAPOLATED
A stray beyond the other gaugings may be the first sign of a break. Gauge there again.

Plot on log scales (o gauging, x stray, . curve, --- breakpoint)
level                                                   off the curve by
1.130 |                                       .     o| |        :     o  |
      |                                    ...       | |        :        |
      |                                   ..         | |        :        |
      |                                ...           | |        :        |
      |                               ..             | |        :        |
1.066 |                       o    ...               | |o       :        |
      |                          ...                 | |        :        |
      |                         ..                   | |        :        |
      |                       ..                     | |        :        |
      |                    o..                       | |      o :        |
1.007 |                   ..  o                      | |        :  o     |
      |           o     ..    o                      | |  o     :    o   |
      |               ..                             | |        :        |
      |             ..                               | |        :        |
      |           ...                                | |        :        |
0.952 |         ...                                  | |        :        |
      |       ...o                                   | |        :  o     |
      | o   ...                                      | |   o    :        |
      |  o...                                        | |     o  :        |
      | ...  o                                       | |        :   o    |
0.900 |.. o                                          | |        :  o     |
      +----------------------------------------------+ +-----------------+
       4.34                 flow                 7.15   -7.7%   0   +8.4%

Lookup table
level  flow
    1  5.327
    3  36.29  EXTRAPOLATED
    5  82.85  EXTRAPOLATED
