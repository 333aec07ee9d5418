sample,station,cast,bottle,depth_m,bottle_ml,container
1010,7,1,1,1500,10000,60 mL HDPE
1029,7,1,1,1500,10000,1 L glass
1032,7,1,2,10.5,10000,250 mL glass
1041,8,1,1,200,10000,1 L glass
