level,flow
0.546,0.2934
0.572,0.3029
0.607,0.3553
0.623,0.3741
0.659,0.4275
0.664,0.4454
0.772,0.6204
0.777,0.6467
0.876,0.8094
0.878,0.7825
0.975,1.019
1.031,1.109
1.053,1.171
1.136,1.392
1.207,1.567
1.288,1.692
1.672,2.846
1.696,2.893
1.754,3.072
1.867,3.559
0.25,0.001832
0.309,0.01604
3.1,15.7
