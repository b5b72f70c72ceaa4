label,x,y
BL,10,10
BC,350,10
BR,690,10
TL,10,490
TR,690,490
