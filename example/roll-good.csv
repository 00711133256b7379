meters,lane,400,410,420,430,440,450,460,470,480,490,500,510,520,530,540,550,560,570,580,590,600,610,620,630,640,650,660,670,680,690,700
0,left,0.1722,0.1732,0.1747,0.1768,0.1797,0.1834,0.1880,0.1934,0.1993,0.2052,0.2107,0.2157,0.2201,0.2240,0.2280,0.2325,0.2380,0.2450,0.2533,0.2621,0.2704,0.2774,0.2831,0.2883,0.2940,0.3018,0.3134,0.3296,0.3492,0.3687,0.3845
0,middle,0.1726,0.1736,0.1750,0.1771,0.1799,0.1836,0.1883,0.1937,0.1996,0.2056,0.2113,0.2164,0.2209,0.2250,0.2291,0.2337,0.2394,0.2465,0.2550,0.2639,0.2723,0.2793,0.2851,0.2902,0.2958,0.3036,0.3150,0.3311,0.3506,0.3700,0.3856
0,right,0.1728,0.1738,0.1753,0.1774,0.1803,0.1841,0.1889,0.1944,0.2005,0.2066,0.2124,0.2177,0.2223,0.2265,0.2306,0.2353,0.2410,0.2482,0.2566,0.2655,0.2738,0.2808,0.2864,0.2914,0.2969,0.3045,0.3158,0.3318,0.3512,0.3705,0.3861
30,left,0.1737,0.1748,0.1763,0.1784,0.1813,0.1851,0.1897,0.1952,0.2011,0.2070,0.2126,0.2177,0.2221,0.2261,0.2300,0.2346,0.2402,0.2472,0.2556,0.2645,0.2728,0.2799,0.2857,0.2909,0.2967,0.3046,0.3162,0.3325,0.3523,0.3720,0.3879
30,middle,0.1741,0.1751,0.1766,0.1787,0.1815,0.1853,0.1900,0.1954,0.2014,0.2075,0.2132,0.2183,0.2229,0.2270,0.2312,0.2358,0.2416,0.2488,0.2573,0.2663,0.2747,0.2818,0.2876,0.2928,0.2985,0.3063,0.3178,0.3341,0.3538,0.3733,0.3891
30,right,0.1743,0.1753,0.1768,0.1790,0.1819,0.1858,0.1906,0.1962,0.2023,0.2085,0.2143,0.2196,0.2243,0.2285,0.2327,0.2374,0.2432,0.2504,0.2589,0.2679,0.2763,0.2833,0.2889,0.2940,0.2995,0.3072,0.3186,0.3347,0.3543,0.3738,0.3895
