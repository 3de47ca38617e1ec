level,flow
0.368,0.4558
0.375,0.5004
0.398,0.6238
0.455,0.8888
0.526,1.321
0.662,2.303
0.728,3.029
0.783,3.468
0.816,3.71
1.214,8.197
1.52,12.63
1.665,15.68
1.753,19.1
1.852,22.5
1.921,24.91
2.275,42.05
2.5,53.08
2.645,64.73
2.73,73.16
2.731,74.05
5.189,1443.0
