meters,lane,400,410,420,430,440,450,460,470,480,490,500,510,520,530,540,550,560,570,580,590,600,610,620,630,640,650,660,670,680,690,700
0,left,0.1741,0.1752,0.1767,0.1789,0.1819,0.1858,0.1905,0.1961,0.2022,0.2083,0.2140,0.2192,0.2237,0.2278,0.2319,0.2364,0.2421,0.2491,0.2575,0.2663,0.2746,0.2816,0.2873,0.2923,0.2979,0.3057,0.3172,0.3335,0.3532,0.3728,0.3887
0,middle,0.1724,0.1734,0.1750,0.1772,0.1801,0.1839,0.1887,0.1942,0.2002,0.2062,0.2119,0.2170,0.2215,0.2256,0.2296,0.2341,0.2397,0.2467,0.2549,0.2637,0.2719,0.2788,0.2844,0.2894,0.2950,0.3027,0.3141,0.3302,0.3497,0.3691,0.3849
0,right,0.1706,0.1717,0.1732,0.1754,0.1783,0.1821,0.1868,0.1922,0.1982,0.2042,0.2098,0.2149,0.2193,0.2233,0.2273,0.2317,0.2373,0.2442,0.2524,0.2611,0.2692,0.2760,0.2816,0.2865,0.2920,0.2996,0.3109,0.3268,0.3462,0.3654,0.3810
30,left,0.1782,0.1793,0.1809,0.1832,0.1862,0.1902,0.1951,0.2008,0.2070,0.2132,0.2191,0.2244,0.2290,0.2332,0.2374,0.2420,0.2478,0.2550,0.2636,0.2727,0.2812,0.2883,0.2941,0.2993,0.3050,0.3129,0.3248,0.3414,0.3616,0.3817,0.3979
30,middle,0.1724,0.1734,0.1750,0.1772,0.1801,0.1839,0.1887,0.1942,0.2002,0.2062,0.2119,0.2170,0.2215,0.2256,0.2296,0.2341,0.2397,0.2467,0.2549,0.2637,0.2719,0.2788,0.2844,0.2894,0.2950,0.3027,0.3141,0.3302,0.3497,0.3691,0.3849
30,right,0.1665,0.1675,0.1690,0.1711,0.1740,0.1777,0.1822,0.1876,0.1934,0.1992,0.2047,0.2096,0.2140,0.2179,0.2218,0.2261,0.2315,0.2383,0.2463,0.2547,0.2627,0.2693,0.2748,0.2796,0.2850,0.2924,0.3034,0.3189,0.3378,0.3566,0.3718
