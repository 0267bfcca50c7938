Ada: 1,2 2,2 4,2 7,3 10,5 12,7
Bo: 1,2 2,2 4,2 7,2 10,2 13,2
Cy: 1,2 2,2 3,2 5,2 7,2 9,3 10,5 11,7
