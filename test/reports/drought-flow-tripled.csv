level,flow
0.326,0.2051
0.334,0.2267
0.338,0.226
0.348,0.258
0.422,0.5287
0.436,0.5507
0.456,0.7608
0.484,0.8101
0.517,1.001
0.525,1.002
0.544,1.282
0.588,1.539
0.627,1.608
0.685,2.062
0.706,2.224
0.776,2.661
0.847,3.255
0.853,3.275
0.872,3.216
0.979,3.939
1.124,4.452
1.124,4.661
1.194,4.738
1.283,5.278
1.433,6.4
2.153,15.07
2.178,16.27
2.265,18.65
2.443,22.22
2.746,34.23
0.243,0.0839
