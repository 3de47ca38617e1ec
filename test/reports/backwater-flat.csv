level,flow
0.389,0.5437
0.407,0.6358
0.421,0.7255
0.447,0.8461
0.45,0.872
0.47,0.9926
0.476,1.035
0.547,1.419
0.56,1.606
0.561,1.619
0.59,1.751
0.599,1.816
0.683,2.441
0.836,3.988
0.843,4.006
0.853,3.867
1.105,6.918
1.284,9.252
1.478,12.14
1.497,11.94
1.885,14.06
2.11,13.72
2.625,13.56
2.795,13.99
2.804,13.36
3.659,13.74
