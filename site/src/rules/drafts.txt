1 21 8 127 5 1 6 0 12 2 34 1 0 5 9 38 63 38 6 1 2 18 8 1 95 1 0 11 3 52 12
50 22 2 5 2 16 1 58 10 1 5 1 74 20 148 0 8 0 5 30 2 2 1 0 0 0 64 5 12
1 0 8 3 41 22 29 1 3 4 1 21 7 20 3 2 6 8 24 4 177 0 10 0 3 15 1 79 3 2 22
3 106 28 107 3 8 4 2 13 1 29 29 4 8 5 10 5 19 23 4 2 1 17 1 113 23 0 29 1 29
4 39 12 1 0 7 38 1 28 6 2 1 11 43 1 46 20 5 6 1 57 21 9 3 0 17 14 25 7 87 17
2 2 0 1 3 336 7 0 13 4 27 23 33 25 1 3 2 44 8 214 1 0 9 4 55 2 57 2 3 1
6 64 7 70 10 2 10 1 80 2 73 3 0 13 1 58 32 145 6 4 18 24 52 2 24 22 5 10 8 19 6
292 9 5 3 1 4 7 95 8 0 20 4 22 14 69 11 5 6 8 37 25 106 0 13 10 6 39 12 57 21 1
20 0 25 7 319 25 0 3 8 81 8 19 0 2 29 1 17 11 146 31 2 10 9 15 16 27 6 14 6 1
63 1 15 97 7 30 30 333 1 32 6 15 12 2 13 13 45 44 9 8 6 39 24 86 17 5 11 1 257 0 261
13 1 1 3 138 95 51 29 12 3 0 15 14 198 25 1 23 0 72 3 157 10 0 11 5 75 18 237 44 2
3 1 240 16 33 5 23 5 2 140 6 19 12 1 6 0 149 92 88 20 9 1 3 111 2 202 28 6 4 14 83
