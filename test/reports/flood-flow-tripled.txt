Rating from 20 gaugings, with no flow at level 0.2
Measured range: 0.368 to 2.731. Any flow outside it is extrapolated.

Breakpoints
level  likely between  chance that it's only scatter
1.583  1.52 and 1.665  under 0.0001%

Equations
segment  from   to     equation
1        0.368  1.583  flow = 8.10538 * (level - 0.2)^1.60278
2        1.583  2.731  flow = 5.57214 * (level - 0.2)^2.75850

Support (+/- is one standard error)
segment  gaugings  scatter  exponent       rated flow  support
1        11        2.2%     1.60 +/- 0.01  +/- 1.4%    good
2        9         2.3%     2.76 +/- 0.04  +/- 1.6%    good

1 stray set aside
line  level  flow  rated flow
22    5.189  1443  469.3  EXTRAPOLATED
A stray beyond the other gaugings may be the first sign of a break. Gauge there again.

Plot on log scales (o gauging, x stray, . curve, --- breakpoint)
level                                                   off the curve by
 2.73 |                                           .oo| |     o  :  o o   |
      |                                        o.o.  | |o       :o       |
      |                                     ...      | |        :        |
      |                                 .oo..        | |        o o      |
1.583 |------------------------------.o.o------------| |-----o--:--o-----|
 1.48 |                            .o.               | |        o        |
      |                          ...                 | |        :        |
      |                        ..o                   | |      o :        |
      |                      ...                     | |        :        |
      |                    ...                       | |        :        |
 0.85 |                  .o.                         | |       o:        |
      |                 .o                           | |        :  o     |
      |               ..o                            | |        :      o |
      |             .o.                              | |    o   :        |
      |           ...                                | |        :        |
 0.53 |         o..                                  | |     o  :        |
      |       ...                                    | |        :        |
      |     .o.                                      | |    o   :        |
      |   ...                                        | |        :        |
      | ..o                                          | |        :     o  |
 0.37 |oo                                            | |    o   : o      |
      +----------------------------------------------+ +-----------------+
       0.456                flow                 74.0   -4.3%   0   +4.5%

Lookup table
level  flow
  0.2  0  EXTRAPOLATED
  0.4  0.6144
  0.6  1.866
  0.8  3.574
  1.0  5.668
  1.2  8.105
  1.4  10.86
  1.6  14.10
  1.8  20.37
  2.0  28.20
  2.2  37.71
  2.4  49.05
  2.6  62.35
  2.8  77.75  EXTRAPOLATED
