meters,lane,400,410,420,430,440,450,460,470,480,490,500,510,520,530,540,550,560,570,580,590,600,610,620,630,640,650,660,670,680,690,700
0,left,0.1723,0.1731,0.1743,0.1762,0.1788,0.1829,0.1885,0.1952,0.2025,0.2096,0.2164,0.2225,0.2277,0.2319,0.2346,0.2347,0.2310,0.2282,0.2362,0.2567,0.2807,0.2973,0.3008,0.2973,0.2967,0.3024,0.3137,0.3299,0.3496,0.3691,0.3848
0,middle,0.1723,0.1731,0.1742,0.1761,0.1788,0.1829,0.1885,0.1952,0.2026,0.2097,0.2166,0.2227,0.2279,0.2321,0.2348,0.2348,0.2307,0.2276,0.2355,0.2564,0.2810,0.2979,0.3013,0.2976,0.2968,0.3024,0.3137,0.3299,0.3496,0.3690,0.3848
0,right,0.1723,0.1731,0.1742,0.1761,0.1787,0.1828,0.1884,0.1953,0.2027,0.2098,0.2168,0.2229,0.2281,0.2324,0.2350,0.2348,0.2303,0.2269,0.2348,0.2562,0.2813,0.2986,0.3019,0.2979,0.2969,0.3024,0.3137,0.3299,0.3495,0.3690,0.3848
