level,flow
0.336,0.2023
0.337,0.2387
0.345,0.2586
0.348,0.2793
0.358,0.2799
0.364,0.3258
0.372,0.3517
0.493,0.8295
0.508,0.9511
0.558,1.208
0.597,1.481
0.662,2.07
0.781,2.748
1.268,5.308
1.425,6.383
1.655,7.429
2.219,11.26
2.271,10.78
2.423,11.73
3.056,15.71
0.231,0.007752
