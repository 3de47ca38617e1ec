level,flow
0.36,0.2903
0.43,0.5581
0.52,1.039
0.61,1.553
0.68,2.13
0.83,2.864
0.97,3.756
1.12,4.507
1.2,49.25
1.31,5.637
1.52,6.633
1.71,7.795
1.95,10.76
2.2,15.95
2.48,23.95
2.81,35.18
3.15,51.49
