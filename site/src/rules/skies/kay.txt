flock wet_ticks x y velocity_x velocity_y
0 0 -222.962 -83.287 80.566 -89.786
0 0 -217.145 -55.248 51.513 -83.615
4 0 241.156 -204.088 56.248 88.997
4 0 229.522 -195.197 52.769 84.525
4 0 238.866 -218.545 61.862 88.089
0 0 -206.438 -65.105 61.910 -72.537
0 0 -212.261 -93.169 90.997 -78.668
0 0 -220.123 -69.266 66.022 -86.765
0 0 -209.261 -79.030 76.344 -75.493
4 0 227.233 -209.655 58.386 83.617
0 0 -198.662 -89.131 86.995 -64.529
6 0 148.222 187.986 -96.312 85.547
0 0 -189.622 -47.047 43.442 -55.052
0 0 -171.856 -79.317 77.252 -36.457
0 0 -185.259 -84.839 82.760 -50.575
0 0 -195.974 -74.980 72.340 -61.692
0 0 -182.755 -70.555 67.942 -47.906
0 0 -193.036 -60.958 57.823 -58.613
0 0 -203.531 -51.308 44.105 -90.398
0 0 -178.954 -56.947 53.940 -43.932
0 0 -180.731 -2.053 -5.439 -154.320
0 0 -198.421 21.166 -27.006 -170.261
0 0 -217.485 9.588 -16.927 -188.042
0 0 -209.906 -3.150 -5.041 -181.140
0 0 -203.387 8.472 -15.573 -174.947
0 0 -188.983 9.864 -16.558 -161.779
0 0 -195.240 -2.944 -4.924 -167.640
0 0 -187.060 -14.765 6.064 -160.275
1 0 61.863 -245.665 117.638 25.901
1 0 76.003 -242.692 114.887 39.437
1 0 71.924 -256.533 128.077 35.388
1 0 51.748 -234.841 107.243 16.371
1 0 47.684 -248.853 120.597 12.335
1 0 65.819 -231.751 104.368 29.843
1 0 79.901 -228.827 101.655 43.325
1 0 57.668 -259.604 130.922 21.738
2 0 -200.363 -139.468 78.452 -71.505
2 0 -215.016 -138.869 77.506 -89.096
2 0 -208.229 -151.847 93.132 -81.084
2 0 -222.880 -151.255 92.215 -98.669
2 0 -221.803 -125.891 61.876 -97.109
2 0 -229.669 -138.269 76.563 -106.682
7 330 -237.501 -152.433 66.659 -99.600
2 0 -207.151 -126.481 62.802 -79.523
3 0 -142.595 149.007 -102.375 -114.607
5 0 -71.444 385.992 -87.961 -10.937
3 0 -128.293 153.059 -102.511 -114.145
3 0 -120.590 130.330 -101.377 -113.830
5 0 -60.084 395.233 -95.125 -2.011
3 0 -131.837 139.213 -101.900 -114.251
3 0 -145.678 134.568 -101.737 -114.725
3 0 -134.450 124.944 -101.187 -114.309
0 0 -201.670 -38.562 31.083 -153.169
0 0 -224.317 -2.872 -5.598 -194.471
0 0 -216.328 -15.065 5.757 -187.230
0 0 -208.601 -26.786 16.695 -180.283
0 0 -201.765 -14.829 5.844 -173.831
0 0 -230.663 -15.681 6.044 -200.451
0 0 -222.774 -27.961 17.492 -193.270
0 0 -193.936 -26.882 17.032 -166.807
