level,flow
0.9,4.47
0.91,4.62
0.92,4.42
0.93,4.39
0.94,4.87
0.99,4.91
1,5.6
1.01,5.6
1.02,5.41
1.07,5.59
1.13,7.15
11.8,7.98
