level,flow
0.369,0.4574
0.388,0.5434
0.416,0.6749
0.429,0.7531
0.441,0.8362
0.48,0.9983
0.548,1.506
0.55,1.449
0.563,1.63
0.615,1.892
0.636,2.111
0.658,2.303
0.684,2.542
0.725,3.013
0.742,3.023
0.779,3.281
0.861,4.182
0.933,4.787
0.975,5.211
1.412,10.75
2.67,68.88
2.829,80.6
3.146,111.2
