level,flow
0.231,0.003497
0.244,0.009329
0.258,0.02097
0.275,0.04059
0.296,0.08458
0.315,0.1344
0.35,0.2622
0.39,0.3941
0.44,0.6141
0.5,0.8842
0.57,1.313
0.65,1.842
0.76,2.5
0.9,3.253
1.1,4.17
1.4,5.826
1.8,8.165
2.3,10.87
3.0,14.78
