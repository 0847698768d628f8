flock wet_ticks x y velocity_x velocity_y
0 0 -192.296 -21.341 22.023 -93.124
0 0 -217.298 -7.447 3.637 -125.200
3 0 234.125 -261.658 63.441 70.384
3 0 221.160 -254.861 61.983 67.654
3 0 234.307 -276.294 66.560 70.411
0 0 -192.870 -8.556 5.692 -93.831
0 0 -180.029 -14.045 13.010 -77.902
0 0 -204.769 -27.292 29.837 -109.267
0 0 -194.337 3.228 -9.179 -95.468
3 0 221.343 -269.497 65.105 67.679
0 0 -181.121 0.485 -5.341 -79.250
4 0 -194.989 260.147 -95.252 -34.822
0 0 -215.805 18.696 -31.109 -123.300
0 0 -200.704 36.559 -54.770 -103.147
0 0 -189.056 28.006 -43.239 -87.853
0 0 -190.395 14.705 -25.448 -89.700
0 0 -202.495 22.955 -36.742 -105.726
0 0 -204.745 10.667 -19.968 -109.045
0 0 -205.860 -2.262 -2.675 -110.372
0 0 -213.945 32.126 -49.053 -120.631
0 0 -239.399 22.030 -36.023 -153.953
0 0 -252.737 1.789 -9.473 -171.679
0 0 -253.180 -11.899 8.720 -172.394
0 0 -240.905 -19.113 18.517 -156.235
0 0 -240.633 -5.651 0.665 -155.772
0 0 -251.888 15.774 -28.005 -170.396
0 0 -240.071 7.870 -17.297 -154.944
0 0 -226.957 27.669 -43.253 -137.708
1 0 -184.859 94.659 -48.865 -108.780
1 0 -189.923 108.197 -51.253 -109.653
1 0 -175.646 106.187 -50.826 -107.264
1 0 -194.020 83.084 -46.912 -110.296
1 0 -179.569 81.114 -46.482 -107.859
1 0 -199.206 96.521 -49.264 -111.196
1 0 -204.206 110.007 -51.634 -112.065
1 0 -170.449 92.566 -48.405 -106.382
2 0 -94.663 -223.470 101.456 -15.787
2 0 -87.522 -236.264 116.828 -7.383
2 0 -80.008 -223.653 101.844 1.818
2 0 -72.871 -236.456 117.238 10.197
2 0 -95.039 -248.876 131.815 -16.574
2 0 -80.382 -249.057 132.209 1.019
5 0 -253.151 188.746 -51.112 -95.472
2 0 -102.172 -236.073 116.411 -24.965
0 0 -204.965 -14.545 13.073 -109.314
6 0 233.042 188.057 -54.188 100.689
0 0 -192.193 -34.761 40.065 -93.033
0 0 -217.501 -47.214 55.812 -125.917
7 0 -246.883 -121.138 49.695 -101.279
0 0 -204.933 -40.898 47.790 -109.548
0 0 -216.982 -20.101 20.206 -124.941
0 0 -229.550 -40.099 46.307 -141.577
0 0 -216.943 5.544 -13.546 -124.804
0 0 -253.385 -25.844 27.189 -172.794
0 0 -229.058 -26.200 28.059 -140.757
0 0 -228.926 -12.979 10.642 -140.437
0 0 -228.667 0.166 -6.781 -140.045
0 0 -241.387 -33.114 36.971 -157.021
0 0 -217.121 -33.232 37.488 -125.282
0 0 -228.035 13.638 -24.662 -139.201
