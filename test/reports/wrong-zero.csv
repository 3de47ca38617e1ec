level,flow
0.321,0.1787
0.338,0.2264
0.356,0.2823
0.379,0.3616
0.402,0.4495
0.433,0.5812
0.468,0.7477
0.511,0.9774
0.563,1.291
0.622,1.693
0.697,2.273
0.781,3.01
0.884,4.038
1.012,5.499
1.163,7.475
1.342,10.16
1.571,14.12
1.826,19.19
2.147,26.54
2.533,36.76
