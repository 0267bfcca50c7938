paper 20,1
limit 3
start 3,0
beside 9,0 2,0 4,1
checkpoint 12,0 12,1 right
