level,flow
0.361,0.2943
0.363,0.3087
0.365,0.3057
0.381,0.352
0.41,0.4805
0.41,0.4878
0.414,0.4869
0.476,0.7652
0.498,0.8899
0.538,1.074
0.638,1.851
0.66,1.965
0.665,1.979
0.769,2.635
0.834,3.054
0.858,3.058
0.943,3.522
1.048,4.024
1.077,4.267
1.566,6.942
1.909,8.046
2.113,7.721
2.402,7.15
2.755,6.572
2.987,6.104
3.357,5.914
