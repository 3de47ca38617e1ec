level,flow
2.412,33.16
0.393,0.3961
0.545,1.179
0.434,0.584
1.422,11.83
1.095,6.559
0.621,1.693
0.484,0.8039
3.336,63.13
0.962,4.91
1.135,7.198
0.598,1.572
2.799,45.52
0.49,0.8253
1.662,15.73
1.359,11.18
1.764,18.54
0.83,3.616
0.738,2.674
0.413,0.4972
0.8,3.267
2.491,36.39
2.163,26.57
0.363,0.3048
0.3,0.07607
0.3,0.0761
