level,flow
0.352,0.2685
0.36,0.3044
0.375,0.3465
0.43,0.5572
0.456,0.7023
0.465,0.7161
0.476,0.8012
0.504,0.9375
0.556,1.23
0.634,1.818
0.641,1.815
0.681,2.2
0.723,2.438
0.798,2.774
0.913,3.438
1.163,4.697
1.171,4.769
1.388,5.997
1.404,6.062
1.58,6.958
2.218,16.48
3.27,56.22
