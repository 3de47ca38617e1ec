level,flow
0.324,0.1856
0.324,0.1958
0.327,0.1914
0.328,0.1906
0.328,0.1916
0.33,0.1996
0.33,0.2014
0.339,0.2294
0.341,0.2365
0.344,0.2407
0.351,0.2732
0.352,0.2657
0.354,0.2693
0.367,0.3199
0.386,0.3776
0.411,0.4689
0.415,0.4901
0.418,0.5133
0.42,0.517
0.421,0.5294
0.451,0.667
0.467,0.739
0.469,0.728
0.478,0.7792
0.48,0.8155
0.488,0.8836
0.493,0.8606
0.513,0.9915
0.518,1.022
0.526,1.115
0.53,1.082
0.57,1.33
0.577,1.437
0.587,1.413
0.638,1.835
0.639,1.819
0.639,1.867
0.667,2.055
0.688,2.263
0.7,2.366
0.718,2.372
0.721,2.514
0.732,2.449
0.748,2.585
0.86,3.081
0.899,3.497
0.907,3.41
0.911,3.306
0.938,3.812
0.939,3.762
0.963,3.582
0.998,3.816
1.023,3.939
1.027,4.071
1.081,4.314
1.155,4.715
1.163,4.877
1.212,4.772
1.226,5.3
1.236,5.208
1.246,4.968
1.251,4.96
1.337,5.659
1.366,5.757
1.429,6.021
1.466,6.24
1.509,6.62
1.517,6.738
1.527,6.728
1.595,7.095
1.642,7.073
1.682,7.297
2.053,9.664
2.201,10.5
2.405,12.12
2.665,13.14
2.719,13.22
2.834,13.7
2.834,14.29
2.87,14.44
0.239,0.1867
