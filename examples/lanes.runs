Di: 9,0 10,0 11,0 12,0
Ed: 2,0 3,0 5,0 7,0 9,0 12,0
Flo: 4,1 5,1 7,1 10,1 13,1
