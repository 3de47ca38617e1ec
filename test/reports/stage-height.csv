Stage height (m),flow area,Discharge (m3/s)
0.321,0.73,0.1787
0.338,0.83,0.2264
0.356,0.94,0.2823
0.379,1.07,0.3616
0.402,1.21,0.4495
0.433,1.40,0.5812
0.468,1.61,0.7477
0.511,1.87,0.9774
0.563,2.18,1.291
0.622,2.53,1.693
0.697,2.98,2.273
0.781,3.49,3.01
0.884,4.10,4.038
1.012,4.87,5.499
1.163,5.78,7.475
1.342,6.85,10.16
1.571,8.23,14.12
1.826,9.76,19.19
2.147,11.68,26.54
2.533,14.00,36.76
