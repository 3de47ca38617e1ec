Rating from 33 gaugings, with no flow at level 0.2
Measured range: 0.353 to 3.268. Any flow outside it is extrapolated.

Breakpoints
level  likely between   chance that it's only scatter
0.671  0.631 and 0.731  under 0.0001%
1.747  1.705 and 1.988  under 0.0001%

Equations
segment  from   to     equation
1        0.353  0.671  flow = 8.46538 * (level - 0.2)^1.83437
2        0.671  1.747  flow = 4.92590 * (level - 0.2)^1.11518
3        1.747  3.268  flow = 2.26892 * (level - 0.2)^2.89188

Support (+/- is one standard error)
segment  gaugings  scatter  exponent       rated flow  support
1        13        3.1%     1.83 +/- 0.03  +/- 1.8%    good
2        13        2.5%     1.12 +/- 0.02  +/- 1.4%    good
3        7         2.0%     2.89 +/- 0.06  +/- 2.8%    fair

3 strays set aside
line  level  flow   rated flow
2     2.1    136.7  14.52
3     1.336  57.53  5.679
32    0.981  6.05   3.739

Plot on log scales (o gauging, x stray, . curve, --- breakpoint)
level                                                   off the curve by
 3.27 |                                           ..o| |      o :        |
      |                                        ...o  | |        oo       |
      |                                    ..oo      | |        : o      |
      |                                ....o        x| |     o  :       x|
      |                             ...o             | |        o        |
1.747 |---------------------------oo-----------------| |-----o-o:--o-----|
      |                          .o                  | |        :  o     |
      |                        .o.                  x| |      o :       x|
      |                       oo                     | |     o  : o      |
      |                      o.  x                   | |        : o     x|
 0.89 |                    .o                        | |      o :        |
      |                   oo                         | |      o : o      |
0.671 |-----------------o.o--------------------------| |-------o:---o----|
      |               oo.                            | |       o: o      |
      |             .o.                              | |        : o      |
 0.52 |          .oo.                                | |   o    o        |
      |        oo.                                   | |   o   o:        |
      |      ..o                                     | |        :       o|
      |    .o.                                       | |        o        |
      | .oo                                          | |        oo       |
 0.35 |o.                                            | |      o :        |
      +----------------------------------------------+ +-----------------+
       0.266                flow                 58.0   -7.2%   0   +7.7%

Lookup table
level  flow
  0.5  0.9300
  1.0  3.841
  1.5  6.600
  2.0  12.42
  2.5  25.23
  3.0  44.56
  3.5  71.66  EXTRAPOLATED
