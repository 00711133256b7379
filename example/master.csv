sample,400,410,420,430,440,450,460,470,480,490,500,510,520,530,540,550,560,570,580,590,600,610,620,630,640,650,660,670,680,690,700
taupe 214,0.1724,0.1734,0.1750,0.1772,0.1801,0.1839,0.1887,0.1942,0.2002,0.2062,0.2119,0.2170,0.2215,0.2256,0.2296,0.2341,0.2397,0.2467,0.2549,0.2637,0.2719,0.2788,0.2844,0.2894,0.2950,0.3027,0.3141,0.3302,0.3497,0.3691,0.3849
