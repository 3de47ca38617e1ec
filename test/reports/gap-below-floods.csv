level,flow
0.36,0.295
0.37,0.33
0.38,0.365
0.4,0.442
0.46,0.708
0.48,0.809
0.56,1.27
0.74,2.5
0.76,2.6
0.82,2.91
0.85,3.07
0.86,3.12
0.92,3.43
1.07,4.23
2.41,21.8
2.48,23.9
2.5,24.5
2.55,26.2
2.61,28.2
3.18,53.4
3.31,60.6
