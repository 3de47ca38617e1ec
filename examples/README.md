# Invented rivers

Flow stops at level 0.2 in both, and the gaugings scatter by 2.5%.

| File | The truth |
|-|-|
| single-curve.csv | flow = 8 (level - 0.2)^1.8 throughout |
| weir-and-flood.csv | The same up to 0.7, where a weir drowns and the exponent falls to 1.1. At 1.8 the river tops its banks, and it rises to 3. The flow on line 32 is 60% too high. |

weir-and-flood.txt is the program's whole report on that river.
