Rating from 35 gaugings, with no flow at level 0.2
Measured range: 0.353 to 3.268. Any flow outside it is extrapolated.

Breakpoints
level  likely between   chance that it's only scatter
0.671  0.631 and 0.731  under 0.0001%
1.772  1.705 and 1.988  under 0.0001%

Equations
segment  from   to     equation
1        0.353  0.671  flow = 8.46538 * (level - 0.2)^1.83437
2        0.671  1.772  flow = 4.93124 * (level - 0.2)^1.11662
3        1.772  3.268  flow = 2.16158 * (level - 0.2)^2.93987

Support (+/- is one standard error)
segment  gaugings  scatter  exponent       rated flow  support
1        13        3.1%     1.83 +/- 0.03  +/- 1.8%    good
2        14        2.4%     1.12 +/- 0.02  +/- 1.4%    good
3        8         2.8%     2.94 +/- 0.05  +/- 2.4%    good

1 stray set aside
line  level  flow  rated flow
32    0.981  6.05  3.742

Plot on log scales (o gauging, x stray, . curve, --- breakpoint)
level                                                   off the curve by
 3.27 |                                           ..o| |     o  :        |
      |                                       ....o  | |        oo       |
      |                                    ..oo      | |        :  o     |
      |                                .o..o         | |   o   o:        |
1.772 |-----------------------------...o-------------| |--------:-o------|
 1.65 |                           oo                 | |     o o:  o     |
      |                          .o                  | |        :  o     |
      |                        .oo                   | |      o :o       |
      |                       oo                     | |     o  :o       |
      |                      o.  x                   | |        : o     x|
 0.89 |                    .o                        | |      o :        |
      |                   oo                         | |      o : o      |
0.671 |-----------------o.o--------------------------| |-------o:---o----|
      |               oo.                            | |       o: o      |
      |             .o.                              | |        : o      |
 0.52 |          .oo.                                | |   o    o        |
      |        oo.                                   | |   o   o:        |
      |      ..o                                     | |        :       o|
      |    .o.                                       | |        o        |
      | .oo                                          | |        oo       |
 0.35 |o.                                            | |      o :        |
      +----------------------------------------------+ +-----------------+
       0.266                flow                 58.4   -7.2%   0   +7.7%

Lookup table
level  flow
  0.2  0  EXTRAPOLATED
  0.4  0.4421
  0.6  1.576
  0.8  2.788
  1.0  3.844
  1.2  4.931
  1.4  6.045
  1.6  7.180
  1.8  8.607
  2.0  12.17
  2.2  16.59
  2.4  21.95
  2.6  28.35
  2.8  35.87
  3.0  44.60
  3.2  54.63
  3.4  66.05  EXTRAPOLATED
