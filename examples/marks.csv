plate,label,x,y
cyan,BL,10.158,9.796
cyan,BC,350.194,9.966
cyan,BR,690.226,10.133
cyan,TL,9.921,489.843
cyan,TR,689.988,490.181
magenta,BL,9.951,10.082
magenta,BC,349.948,10.079
magenta,BR,689.950,10.081
magenta,TL,9.952,490.078
magenta,TR,690.310,489.870
yellow,BL,10.020,10.011
yellow,BC,350.018,10.014
yellow,BR,690.023,10.009
