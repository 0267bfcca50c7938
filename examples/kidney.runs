# Each run has the start, and then where the counter was after each turn.
Ada: 12,4 13,4 15,4 18,4 22,4 26,4 31,5 35,7 38,10 40,13 41,17 41,20 40,22 38,23 35,23 32,22
  29,21 26,19 23,17 20,16 17,16 15,17 14,18 13,20 13,22 12,23 10,23 8,22 7,20 6,17 6,14 7,10
  7,7 8,5 10,4 13,4
Bo: 12,4 13,4 15,4 18,4 22,4 27,4 33,4 38,4 42,4
Cy: 12,4 13,4 15,4 19,4
