level,flow
0.262,0.00412
0.375,0.07364
0.376,0.07255
0.377,0.07594
0.394,0.1108
0.407,0.1363
0.425,0.1736
0.438,0.2063
0.439,0.207
0.44,0.2125
0.443,0.2267
0.444,0.2226
0.456,0.2497
0.531,0.4924
0.571,0.6552
0.576,0.6652
0.63,0.8926
0.969,3.03
1.06,3.825
1.126,4.365
1.262,5.505
