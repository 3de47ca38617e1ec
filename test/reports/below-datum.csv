0.42,4.31
-0.18,0.612
1.3,14.9
0.05,1.74
0.81,8.02
