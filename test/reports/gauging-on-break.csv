level,flow
0.297,0.02973
0.337,0.067
0.388,0.1454
0.523,0.4873
0.524,0.5
0.535,0.5372
0.536,0.5334
0.623,0.7558
0.634,0.8093
0.719,1.043
0.751,1.191
0.753,1.177
0.759,1.212
0.765,1.193
0.792,1.321
0.809,1.383
0.81,1.373
0.974,2.033
1.034,2.282
1.045,2.298
1.073,2.514
1.142,2.822
1.189,2.961
1.204,3.147
1.288,3.495
1.561,5.085
2.349,15.36
2.528,19.13
2.55,19.58
2.855,27.69
