meters,lane,400,410,420,430,440,450,460,470,480,490,500,510,520,530,540,550,560,570,580,590,600,610,620,630,640,650,660,670,680,690,700
0,left,0.1969,0.1981,0.1999,0.2024,0.2057,0.2101,0.2155,0.2218,0.2287,0.2355,0.2420,0.2479,0.2530,0.2577,0.2623,0.2674,0.2738,0.2818,0.2912,0.3012,0.3106,0.3185,0.3249,0.3306,0.3370,0.3458,0.3588,0.3772,0.3995,0.4216,0.4397
0,middle,0.1965,0.1977,0.1995,0.2020,0.2053,0.2096,0.2151,0.2214,0.2282,0.2351,0.2416,0.2474,0.2525,0.2572,0.2617,0.2669,0.2733,0.2812,0.2906,0.3006,0.3100,0.3178,0.3242,0.3299,0.3363,0.3451,0.3581,0.3764,0.3987,0.4208,0.4388
0,right,0.1961,0.1973,0.1991,0.2016,0.2049,0.2092,0.2147,0.2209,0.2278,0.2346,0.2411,0.2469,0.2520,0.2567,0.2612,0.2663,0.2727,0.2807,0.2900,0.3000,0.3093,0.3172,0.3236,0.3293,0.3356,0.3444,0.3574,0.3757,0.3979,0.4199,0.4379
4,left,0.1857,0.1868,0.1885,0.1909,0.1940,0.1981,0.2033,0.2092,0.2156,0.2221,0.2282,0.2337,0.2386,0.2430,0.2473,0.2522,0.2582,0.2657,0.2746,0.2840,0.2929,0.3003,0.3063,0.3117,0.3178,0.3261,0.3383,0.3557,0.3767,0.3976,0.4146
4,middle,0.1853,0.1864,0.1881,0.1905,0.1936,0.1977,0.2029,0.2088,0.2152,0.2217,0.2278,0.2333,0.2381,0.2425,0.2468,0.2517,0.2577,0.2652,0.2740,0.2835,0.2923,0.2997,0.3057,0.3111,0.3171,0.3254,0.3377,0.3550,0.3759,0.3968,0.4138
4,right,0.1850,0.1860,0.1877,0.1901,0.1932,0.1973,0.2024,0.2083,0.2148,0.2212,0.2273,0.2328,0.2376,0.2420,0.2463,0.2512,0.2572,0.2647,0.2735,0.2829,0.2917,0.2991,0.3051,0.3105,0.3165,0.3248,0.3370,0.3543,0.3752,0.3960,0.4129
9,left,0.1814,0.1824,0.1841,0.1864,0.1895,0.1935,0.1985,0.2043,0.2106,0.2169,0.2229,0.2283,0.2330,0.2374,0.2416,0.2463,0.2522,0.2596,0.2682,0.2774,0.2861,0.2933,0.2992,0.3045,0.3104,0.3185,0.3305,0.3474,0.3679,0.3883,0.4050
9,middle,0.1810,0.1821,0.1837,0.1861,0.1891,0.1931,0.1981,0.2039,0.2102,0.2165,0.2225,0.2278,0.2326,0.2369,0.2411,0.2458,0.2517,0.2590,0.2676,0.2769,0.2855,0.2927,0.2986,0.3039,0.3097,0.3178,0.3298,0.3467,0.3672,0.3876,0.4041
9,right,0.1807,0.1817,0.1834,0.1857,0.1887,0.1927,0.1977,0.2035,0.2098,0.2161,0.2221,0.2274,0.2321,0.2364,0.2406,0.2453,0.2512,0.2585,0.2671,0.2763,0.2849,0.2922,0.2980,0.3033,0.3091,0.3172,0.3291,0.3460,0.3665,0.3868,0.4033
14,left,0.1771,0.1781,0.1797,0.1820,0.1850,0.1889,0.1938,0.1995,0.2056,0.2118,0.2176,0.2229,0.2275,0.2317,0.2358,0.2404,0.2462,0.2534,0.2618,0.2708,0.2793,0.2863,0.2921,0.2972,0.3030,0.3109,0.3226,0.3391,0.3592,0.3791,0.3953
14,middle,0.1767,0.1777,0.1794,0.1816,0.1846,0.1885,0.1934,0.1991,0.2052,0.2114,0.2172,0.2224,0.2270,0.2312,0.2353,0.2400,0.2457,0.2529,0.2613,0.2703,0.2787,0.2858,0.2915,0.2966,0.3024,0.3103,0.3220,0.3385,0.3584,0.3783,0.3945
14,right,0.1764,0.1774,0.1790,0.1813,0.1842,0.1881,0.1930,0.1987,0.2048,0.2109,0.2168,0.2220,0.2266,0.2308,0.2349,0.2395,0.2452,0.2524,0.2607,0.2698,0.2781,0.2852,0.2909,0.2960,0.3018,0.3096,0.3213,0.3378,0.3577,0.3776,0.3937
19,left,0.1762,0.1772,0.1789,0.1811,0.1841,0.1880,0.1929,0.1985,0.2046,0.2107,0.2166,0.2218,0.2264,0.2306,0.2347,0.2393,0.2450,0.2521,0.2605,0.2695,0.2779,0.2849,0.2907,0.2958,0.3015,0.3094,0.3210,0.3375,0.3574,0.3772,0.3934
19,middle,0.1758,0.1769,0.1785,0.1807,0.1837,0.1876,0.1925,0.1981,0.2042,0.2103,0.2161,0.2213,0.2259,0.2301,0.2342,0.2388,0.2445,0.2516,0.2600,0.2690,0.2773,0.2844,0.2901,0.2952,0.3009,0.3088,0.3204,0.3368,0.3567,0.3765,0.3926
19,right,0.1755,0.1765,0.1781,0.1804,0.1833,0.1872,0.1921,0.1977,0.2038,0.2099,0.2157,0.2209,0.2255,0.2297,0.2337,0.2383,0.2440,0.2511,0.2595,0.2684,0.2768,0.2838,0.2895,0.2946,0.3003,0.3081,0.3197,0.3361,0.3560,0.3757,0.3918
24,left,0.1745,0.1755,0.1771,0.1793,0.1823,0.1861,0.1910,0.1965,0.2026,0.2087,0.2144,0.2196,0.2242,0.2283,0.2324,0.2369,0.2426,0.2497,0.2580,0.2669,0.2752,0.2822,0.2878,0.2929,0.2985,0.3063,0.3179,0.3342,0.3539,0.3735,0.3895
24,middle,0.1741,0.1751,0.1767,0.1790,0.1819,0.1857,0.1906,0.1961,0.2022,0.2083,0.2140,0.2192,0.2237,0.2279,0.2319,0.2364,0.2421,0.2492,0.2574,0.2663,0.2746,0.2816,0.2872,0.2923,0.2979,0.3057,0.3172,0.3335,0.3532,0.3728,0.3887
24,right,0.1738,0.1748,0.1764,0.1786,0.1815,0.1854,0.1902,0.1957,0.2018,0.2078,0.2136,0.2187,0.2233,0.2274,0.2314,0.2360,0.2416,0.2487,0.2569,0.2658,0.2741,0.2810,0.2867,0.2917,0.2974,0.3051,0.3166,0.3328,0.3525,0.3720,0.3880
29,left,0.1727,0.1737,0.1753,0.1776,0.1805,0.1843,0.1891,0.1946,0.2006,0.2066,0.2123,0.2174,0.2219,0.2261,0.2301,0.2346,0.2402,0.2472,0.2554,0.2642,0.2724,0.2794,0.2850,0.2900,0.2956,0.3033,0.3147,0.3309,0.3504,0.3698,0.3857
29,middle,0.1724,0.1734,0.1750,0.1772,0.1801,0.1839,0.1887,0.1942,0.2002,0.2062,0.2119,0.2170,0.2215,0.2256,0.2296,0.2341,0.2397,0.2467,0.2549,0.2637,0.2719,0.2788,0.2844,0.2894,0.2950,0.3027,0.3141,0.3302,0.3497,0.3691,0.3849
29,right,0.1721,0.1731,0.1746,0.1768,0.1797,0.1835,0.1883,0.1938,0.1998,0.2058,0.2115,0.2166,0.2211,0.2251,0.2291,0.2336,0.2392,0.2462,0.2544,0.2632,0.2714,0.2782,0.2838,0.2888,0.2944,0.3021,0.3135,0.3295,0.3490,0.3684,0.3841
34,left,0.1710,0.1720,0.1736,0.1758,0.1787,0.1824,0.1872,0.1926,0.1986,0.2045,0.2102,0.2153,0.2197,0.2238,0.2278,0.2322,0.2378,0.2447,0.2529,0.2616,0.2697,0.2766,0.2821,0.2871,0.2926,0.3003,0.3116,0.3276,0.3469,0.3661,0.3818
34,middle,0.1707,0.1717,0.1732,0.1754,0.1783,0.1821,0.1868,0.1923,0.1982,0.2041,0.2098,0.2148,0.2193,0.2233,0.2273,0.2318,0.2373,0.2442,0.2524,0.2611,0.2692,0.2760,0.2816,0.2865,0.2920,0.2997,0.3110,0.3269,0.3462,0.3654,0.3811
34,right,0.1703,0.1713,0.1729,0.1751,0.1779,0.1817,0.1864,0.1919,0.1978,0.2037,0.2094,0.2144,0.2188,0.2229,0.2268,0.2313,0.2368,0.2437,0.2518,0.2605,0.2686,0.2755,0.2810,0.2859,0.2915,0.2991,0.3103,0.3262,0.3455,0.3647,0.3803
39,left,0.1684,0.1694,0.1710,0.1731,0.1759,0.1797,0.1844,0.1897,0.1956,0.2014,0.2070,0.2120,0.2164,0.2204,0.2243,0.2287,0.2342,0.2410,0.2490,0.2576,0.2656,0.2724,0.2778,0.2827,0.2882,0.2957,0.3069,0.3226,0.3416,0.3606,0.3760
39,middle,0.1681,0.1691,0.1706,0.1728,0.1756,0.1793,0.1840,0.1893,0.1952,0.2010,0.2066,0.2116,0.2160,0.2200,0.2239,0.2282,0.2337,0.2405,0.2485,0.2571,0.2651,0.2718,0.2773,0.2822,0.2876,0.2951,0.3062,0.3219,0.3410,0.3599,0.3753
39,right,0.1678,0.1687,0.1703,0.1724,0.1752,0.1789,0.1836,0.1890,0.1948,0.2006,0.2062,0.2112,0.2155,0.2195,0.2234,0.2278,0.2332,0.2401,0.2480,0.2566,0.2646,0.2713,0.2767,0.2816,0.2870,0.2945,0.3056,0.3213,0.3403,0.3592,0.3745
44,left,0.1667,0.1677,0.1692,0.1713,0.1741,0.1778,0.1825,0.1878,0.1936,0.1994,0.2049,0.2098,0.2142,0.2181,0.2220,0.2264,0.2318,0.2385,0.2465,0.2550,0.2629,0.2696,0.2750,0.2798,0.2852,0.2927,0.3037,0.3193,0.3381,0.3569,0.3722
44,middle,0.1664,0.1673,0.1689,0.1710,0.1738,0.1775,0.1821,0.1874,0.1932,0.1990,0.2045,0.2094,0.2137,0.2177,0.2216,0.2259,0.2313,0.2381,0.2460,0.2545,0.2624,0.2690,0.2744,0.2793,0.2847,0.2921,0.3031,0.3186,0.3375,0.3562,0.3714
44,right,0.1660,0.1670,0.1685,0.1707,0.1734,0.1771,0.1817,0.1870,0.1928,0.1986,0.2041,0.2090,0.2133,0.2173,0.2211,0.2255,0.2308,0.2376,0.2455,0.2540,0.2619,0.2685,0.2739,0.2787,0.2841,0.2915,0.3025,0.3180,0.3368,0.3555,0.3707
49,left,0.1658,0.1668,0.1683,0.1705,0.1732,0.1769,0.1815,0.1868,0.1926,0.1983,0.2038,0.2087,0.2131,0.2170,0.2209,0.2252,0.2306,0.2373,0.2452,0.2537,0.2615,0.2682,0.2736,0.2784,0.2838,0.2912,0.3021,0.3176,0.3364,0.3550,0.3702
49,middle,0.1655,0.1665,0.1680,0.1701,0.1729,0.1765,0.1812,0.1864,0.1922,0.1980,0.2034,0.2083,0.2126,0.2166,0.2204,0.2247,0.2301,0.2368,0.2447,0.2532,0.2610,0.2676,0.2730,0.2778,0.2832,0.2906,0.3015,0.3170,0.3357,0.3543,0.3695
49,right,0.1652,0.1661,0.1677,0.1698,0.1726,0.1762,0.1808,0.1861,0.1918,0.1976,0.2030,0.2079,0.2122,0.2161,0.2200,0.2243,0.2297,0.2364,0.2442,0.2526,0.2605,0.2671,0.2725,0.2773,0.2826,0.2900,0.3009,0.3164,0.3350,0.3536,0.3688
60,left,0.1658,0.1668,0.1683,0.1705,0.1732,0.1769,0.1815,0.1868,0.1926,0.1983,0.2038,0.2087,0.2131,0.2170,0.2209,0.2252,0.2306,0.2373,0.2452,0.2537,0.2615,0.2682,0.2736,0.2784,0.2838,0.2912,0.3021,0.3176,0.3364,0.3550,0.3702
60,middle,0.1655,0.1665,0.1680,0.1701,0.1729,0.1765,0.1812,0.1864,0.1922,0.1980,0.2034,0.2083,0.2126,0.2166,0.2204,0.2247,0.2301,0.2368,0.2447,0.2532,0.2610,0.2676,0.2730,0.2778,0.2832,0.2906,0.3015,0.3170,0.3357,0.3543,0.3695
60,right,0.1652,0.1661,0.1677,0.1698,0.1726,0.1762,0.1808,0.1861,0.1918,0.1976,0.2030,0.2079,0.2122,0.2161,0.2200,0.2243,0.2297,0.2364,0.2442,0.2526,0.2605,0.2671,0.2725,0.2773,0.2826,0.2900,0.3009,0.3164,0.3350,0.3536,0.3688
