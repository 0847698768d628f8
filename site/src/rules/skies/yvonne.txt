flock wet_ticks x y velocity_x velocity_y
0 0 216.612 -24.805 25.594 172.383
0 0 194.182 16.219 -22.052 147.205
0 0 146.194 5.227 -10.669 93.069
0 0 159.568 23.417 -31.348 108.372
0 0 146.558 18.501 -26.097 93.548
0 0 216.413 -10.741 9.565 172.268
0 0 228.703 -17.943 17.979 186.159
0 0 205.668 -16.355 15.822 160.128
0 0 215.883 2.615 -5.806 171.735
0 0 160.530 48.866 -60.038 109.432
0 0 227.463 -4.454 2.524 184.866
1 0 -402.680 -51.878 8.546 -79.304
0 0 216.947 28.889 -36.047 173.041
0 0 239.492 16.003 -20.815 198.809
0 0 239.417 1.619 -4.263 198.593
0 0 227.304 8.781 -12.701 184.776
0 0 227.497 21.835 -27.730 185.080
0 0 215.836 15.546 -20.724 171.723
0 0 204.834 9.529 -14.043 159.222
0 0 230.111 34.912 -42.726 188.172
0 0 207.027 49.435 -59.677 161.834
0 0 184.297 47.964 -58.453 136.170
0 0 173.265 55.551 -67.225 123.771
0 0 172.726 41.602 -51.564 123.141
0 0 184.002 34.793 -43.562 135.810
0 0 194.935 56.086 -67.375 148.171
0 0 195.512 41.766 -51.201 148.748
0 0 218.577 42.525 -51.629 174.981
0 0 171.581 -5.991 3.200 122.086
0 0 170.909 5.544 -10.319 121.265
0 0 171.216 16.969 -23.586 121.544
0 0 172.823 -18.284 17.462 123.501
0 0 184.198 -23.079 23.206 136.330
0 0 159.054 -0.632 -3.412 107.842
0 0 158.799 11.390 -17.497 107.533
0 0 183.759 -11.311 9.678 135.820
0 0 176.459 -32.338 33.621 127.604
2 0 -248.481 -157.818 66.318 -78.002
0 0 163.087 -26.228 26.393 112.357
0 0 165.073 -39.551 41.850 114.504
0 0 147.231 -8.100 5.008 94.267
0 0 149.824 -21.793 21.017 97.268
0 0 148.028 32.152 -41.595 95.300
0 0 160.455 -12.975 11.061 109.439
0 0 205.235 -3.135 0.618 159.675
3 0 -370.408 105.479 -32.506 -68.778
0 0 204.283 -30.695 32.054 158.482
0 0 194.951 -20.803 20.734 148.148
4 0 71.681 255.620 -110.267 33.873
0 0 190.882 -34.785 36.453 143.551
0 0 194.024 4.128 -8.060 147.054
0 0 182.918 -0.097 -3.392 134.784
0 0 205.372 22.321 -28.773 159.840
0 0 160.981 35.690 -45.206 109.923
0 0 182.704 11.083 -16.434 134.444
0 0 183.348 22.555 -29.632 135.103
0 0 194.873 28.657 -36.294 147.990
0 0 172.259 28.719 -36.991 122.649
0 0 194.673 -7.982 6.007 147.829
0 0 206.353 35.491 -43.828 160.993
