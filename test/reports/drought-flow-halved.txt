Rating from 20 gaugings, with no flow at level 0.2
Measured range: 0.336 to 3.056. Any flow outside it is extrapolated.

Breakpoints
level  likely between   chance that it's only scatter
0.731  0.597 and 1.268  under 0.0001%

Equations
segment  from   to     equation
1        0.336  0.731  flow = 7.63934 * (level - 0.2)^1.76551
2        0.731  3.056  flow = 4.99068 * (level - 0.2)^1.09293

Support (+/- is one standard error)
segment  gaugings  scatter  exponent       rated flow  support
1        12        5.5%     1.77 +/- 0.04  +/- 3.6%    fair
2        8         2.6%     1.09 +/- 0.03  +/- 4.0%    fair

1 stray set aside
line  level  flow      rated flow
22    0.231  0.007752  0.01658  EXTRAPOLATED
A stray beyond the other gaugings may be the first sign of a break. Gauge there again.

Plot on log scales (o gauging, x stray, . curve, --- breakpoint)
level                                                   off the curve by
 3.06 |                                            .o| |        o        |
      |                                          ... | |        :        |
      |                                         oo   | |      oo:  o     |
      |                                       ..     | |        :        |
      |                                     o..      | |       o:        |
 1.53 |                                    ..        | |        :        |
      |                                  o.o         | |       o: o      |
      |                                ...           | |        :        |
      |                              ...             | |        :        |
      |                             ..               | |        :        |
 0.82 |                           o.                 | |        o        |
0.731 |-------------------------...------------------| |--------:--------|
      |                      ..o                     | |        :   o    |
      |                   ..o.                       | |       o:        |
      |                ..o.                          | |      o :        |
 0.49 |              .oo                             | |    o   o        |
      |           ...                                | |        :        |
      |        ....                                  | |        :        |
      |     .o..                                     | |        : o      |
      |   o.o                                        | |    o   :  o o   |
 0.34 |o.oo                                          | |o       : oo     |
      +----------------------------------------------+ +-----------------+
       0.202                flow                 15.7   -10%    0    +12%

Lookup table
level  flow
  0.2  0  EXTRAPOLATED
  0.4  0.4457
  0.6  1.515
  0.8  2.856
  1.0  3.911
  1.2  4.991
  1.4  6.091
  1.6  7.209
  1.8  8.342
  2.0  9.488
  2.2  10.65
  2.4  11.81
  2.6  12.99
  2.8  14.18
  3.0  15.38
  3.2  16.58  EXTRAPOLATED
