level,flow
0.321,0.02627
0.33,0.05966
0.433,0.2464
0.446,0.2753
0.551,0.5588
0.59,0.6555
0.617,0.7416
0.65,0.8469
0.715,1.075
0.808,1.41
1.035,2.328
1.051,2.372
1.111,2.578
1.121,2.762
1.149,2.897
1.303,3.715
1.406,4.155
1.417,4.343
1.702,5.952
1.92,8.447
2.955,15.89
3.36,45.76
3.396,48.21
