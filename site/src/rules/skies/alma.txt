flock wet_ticks x y velocity_x velocity_y
0 0 -171.707 226.766 -82.006 -59.988
0 0 -153.620 196.556 -67.685 -51.617
0 0 -204.511 213.727 -75.900 -75.412
0 0 -169.489 212.164 -75.103 -59.004
0 0 -181.134 203.832 -71.183 -64.489
0 0 -182.794 269.633 -84.006 -49.085
0 0 -143.163 206.773 -72.514 -46.668
0 0 -179.287 217.210 -77.499 -63.579
0 0 -170.620 246.133 -91.151 -59.392
0 0 -157.211 209.315 -73.739 -53.254
0 0 -177.927 255.353 -95.512 -62.790
0 0 -167.767 198.944 -68.846 -58.243
0 0 -167.014 258.817 -97.134 -57.650
0 0 -195.239 202.197 -70.441 -71.102
0 0 -184.734 246.996 -91.571 -66.023
0 0 -161.524 221.952 -79.727 -55.228
0 0 -178.575 267.317 -101.163 -63.057
0 0 -166.126 271.298 -103.022 -57.191
0 0 -190.930 214.834 -76.396 -69.047
0 0 -185.184 227.400 -82.320 -66.311
0 0 -177.612 237.000 -86.844 -62.718
0 0 -191.283 273.650 -104.175 -69.019
0 0 -128.001 231.800 -84.350 -39.452
0 0 -134.579 218.651 -78.135 -42.589
0 0 -132.140 256.386 -95.950 -41.305
0 0 -163.678 236.609 -86.653 -56.174
1 0 -85.255 153.838 -107.017 -30.289
0 0 -158.691 249.311 -92.644 -53.778
0 0 -136.295 243.253 -89.767 -43.298
0 0 -154.102 230.544 -83.787 -51.707
0 0 -141.456 230.772 -83.881 -45.768
0 0 -149.895 241.323 -88.871 -49.686
0 0 -148.358 219.210 -78.416 -49.056
0 0 -141.909 266.801 -100.869 -45.844
0 0 -145.704 253.408 -94.564 -47.672
1 0 -99.813 153.899 -107.200 -46.151
0 0 -152.802 275.888 -105.167 -50.921
1 0 -120.181 165.704 -120.192 -68.235
0 0 -155.115 262.462 -98.840 -52.051
1 0 -106.254 166.641 -121.137 -52.939
1 0 -114.095 178.978 -134.768 -61.354
0 0 -164.393 284.461 -109.232 -56.338
0 0 -178.122 280.240 -107.265 -62.805
0 0 -203.993 238.698 -87.678 -75.100
0 0 -217.320 239.527 -88.095 -81.355
0 0 -210.336 251.951 -93.949 -78.044
0 0 -189.573 260.089 -97.764 -68.255
0 0 -191.424 237.708 -87.191 -69.201
0 0 -211.372 226.431 -81.904 -78.595
0 0 -202.371 263.883 -99.577 -74.266
0 0 -197.258 250.181 -93.091 -71.901
0 0 -197.989 226.221 -81.780 -72.320
1 0 -78.618 191.610 -148.330 -22.395
1 0 -92.906 191.813 -148.664 -37.991
1 0 -85.630 178.987 -134.563 -30.252
1 0 -78.016 166.349 -120.677 -22.184
1 0 -99.701 179.169 -134.848 -45.607
1 0 -71.246 178.991 -134.482 -14.585
1 0 -107.265 191.713 -148.677 -53.711
1 0 -92.327 166.513 -120.940 -37.778
