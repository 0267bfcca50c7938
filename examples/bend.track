paper 12,9  # squares across and up. 0,0 is the bottom left corner
limit 3     # the highest speed
start 1,2
wall 0,4 8,4 8,9
checkpoint 5,0 5,4 right
checkpoint 8,7 12,7 up
