# One lap, counterclockwise, with a long straight and a dip in the far side.
paper 44,30
limit 6
start 12,4

# The outer wall, and then the island.
wall 2,6 5,2 38,1.5 42,5 42.5,24 39,28 31,28.5 27,25
  25,18.5 22,17 19.5,19 18,25 14,28.5 6,28 2,24
wall 8,8.5 9.5,7 34,7 36,9 36,21 34.5,22.5 32.5,21.5
  30,14 25,11 18,11.5 14,16 12,22 9.5,22.5 8,21

checkpoint 36,15 42.5,15 up
checkpoint 22,11 22,17 left
checkpoint 2,15 8,15 down
checkpoint 12,1.5 12,7 right
