weight,400,410,420,430,440,450,460,470,480,490,500,510,520,530,540,550,560,570,580,590,600,610,620,630,640,650,660,670,680,690,700
x,0.0191,0.0847,0.2045,0.3147,0.3837,0.3707,0.3023,0.1956,0.0805,0.0162,0.0038,0.0375,0.1177,0.2365,0.3768,0.5298,0.7052,0.8787,1.0142,1.1185,1.1240,1.0305,0.8563,0.6475,0.4316,0.2683,0.1526,0.0813,0.0409,0.0199,0.0096
y,0.0020,0.0088,0.0214,0.0387,0.0621,0.0895,0.1282,0.1852,0.2536,0.3391,0.4608,0.6067,0.7618,0.8752,0.9620,0.9918,0.9973,0.9556,0.8689,0.7774,0.6583,0.5280,0.3981,0.2835,0.1798,0.1076,0.0603,0.0318,0.0159,0.0077,0.0037
z,0.0860,0.3894,0.9725,1.5535,1.9673,1.9948,1.7454,1.3176,0.7721,0.4153,0.2185,0.1120,0.0607,0.0305,0.0137,0.0040,0.0000,0.0000,0.0000,0.0000,0.0000,0.0000,0.0000,0.0000,0.0000,0.0000,0.0000,0.0000,0.0000,0.0000,0.0000
