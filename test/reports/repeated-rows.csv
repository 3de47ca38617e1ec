level,flow
0.35,0.271
0.52,1.01
0.77,2.96
0.520,1.010
1.1,6.48
1.64,15.7
2.3,29.9
0.35,0.271
