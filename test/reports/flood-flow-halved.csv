level,flow
0.325,0.1794
0.331,0.209
0.338,0.2356
0.339,0.2198
0.347,0.2523
0.349,0.2634
0.353,0.2716
0.354,0.2846
0.358,0.2827
0.373,0.3433
0.391,0.4211
0.401,0.4317
0.402,0.464
0.403,0.4561
0.405,0.479
0.426,0.5654
0.431,0.5917
0.448,0.6566
0.448,0.6844
0.472,0.7627
0.478,0.7726
0.495,0.8659
0.504,0.9928
0.513,0.993
0.519,1.024
0.525,1.068
0.527,1.006
0.558,1.209
0.589,1.451
0.597,1.488
0.611,1.63
0.618,1.675
0.623,1.715
0.672,2.155
0.679,2.222
0.697,2.189
0.716,2.464
0.757,2.525
0.776,2.575
0.785,2.687
0.799,2.831
0.802,2.861
0.848,3.202
0.852,3.196
0.859,3.118
0.866,3.22
0.914,3.3
0.924,3.588
0.93,3.345
0.998,3.827
1.123,4.433
1.131,4.758
1.368,6.038
1.376,5.695
1.405,6.16
1.469,6.272
1.471,6.303
1.484,6.699
1.498,6.338
1.511,6.411
1.527,6.717
1.603,6.822
1.619,7.094
1.779,8.042
1.861,9.145
1.878,9.101
1.93,10.64
1.968,10.83
2.393,21.93
2.574,26.11
2.637,29.27
2.716,32.4
2.736,34.55
2.739,32.3
2.856,37.48
3.059,45.44
3.072,48.38
3.128,50.49
3.149,51.18
3.16,51.47
5.622,160.7
