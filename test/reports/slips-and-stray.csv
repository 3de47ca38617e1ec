level,flow
2.1,136.7
1.336,57.53
0.677,2.131
0.789,2.677
0.606,1.605
0.44,0.6654
0.731,2.526
2.977,44.01
0.416,0.5112
0.47,0.7315
0.409,0.4787
1.108,4.288
1.134,4.631
1.59,6.924
1.988,12.15
2.457,24.27
0.353,0.2664
0.546,1.158
3.001,44.67
2.599,29.12
0.813,2.899
0.515,1.021
0.9,3.242
0.575,1.423
3.268,56.82
1.236,5.031
0.631,1.847
0.372,0.3343
1.438,6.426
2.296,18.78
0.981,6.05
0.388,0.3965
0.477,0.7977
1.705,8.014
1.745,7.93
0.959,3.677
