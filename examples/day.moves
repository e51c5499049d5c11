# A day of 300 random attempts, for heap.cabinet.
right:3 back:507 wait:1434 drop
right:1248 back:2208 right+back:369 wait:2340 drop
right:2016 back:463 left+front:21 wait:1137 drop
back:2450 right:2603 wait:1890 drop
right:2461 back:2117 wait:2916 drop
back:2879 right:1250 right+back:291 wait:808 drop
back:2155 right:1472 wait:2373 drop
right:1744 back:1659 wait:2393 drop
back:2865 right:3005 right+back:146 wait:2622 drop
back:1191 right:2657 right+back:99 wait:2595 drop
right:3190 back:1627 wait:3143 drop
back:2479 right:300 front:428 wait:2900 drop
right:1684 back:2805 front:268 wait:694 drop
back:2090 right:1913 left:401 wait:2419 drop
right:1730 back:285 back:30 wait:672 drop
back:2909 right:2077 wait:1646 drop
right:2604 back:2821 wait:855 drop
back:850 right:2163 wait:1102 drop
right:280 back:306 left+front:397 wait:203 drop
right:690 back:1216 right+back:138 wait:1607 drop
back:1637 right:2298 front:463 wait:2500 drop
back:2932 right:1350 left+front:381 wait:1000 drop
back:2706 right:3456 wait:3557 drop
right:2549 back:1649 wait:3822 drop
right:3119 back:1017 right+back:394 wait:678 drop
right:3567 back:2372 wait:3821 drop
right:2982 back:606 right:90 wait:3188 drop
right:565 back:2931 back:143 wait:474 drop
right:2941 back:844 right:223 wait:1316 drop
back:409 right:2016 left+front:31 wait:3640 drop
back:887 right:3081 left+front:437 wait:2965 drop
right:2511 back:1811 wait:1124 drop
back:2511 right:483 back:139 wait:2027 drop
back:1547 right:1842 wait:965 drop
right:3359 back:1161 wait:1595 drop
right:867 back:1850 left+front:76 wait:3725 drop
back:322 right:875 left:459 wait:1967 drop
right:1308 back:1569 wait:1638 drop
back:2646 right:655 wait:124 drop
back:1586 right:62 wait:2222 drop
right:233 back:2313 left:256 wait:2671 drop
back:1242 right:3440 left:288 wait:3443 drop
right:528 back:175 wait:1771 drop
back:778 right:372 right:401 wait:1143 drop
right:2813 back:786 right+back:157 wait:3971 drop
back:2628 right:1064 left+front:498 wait:3227 drop
right:2418 back:717 right+back:306 wait:2614 drop
right:2138 back:249 wait:2204 drop
right:816 back:2914 wait:287 drop
back:1094 right:2922 left:97 wait:240 drop
back:1753 right:832 left:487 wait:3330 drop
right:2100 back:1921 front:40 wait:518 drop
right:2176 back:135 wait:3667 drop
right:1618 back:2898 left+front:158 wait:370 drop
back:1332 right:1024 back:49 wait:3000 drop
back:1282 right:1069 back:433 wait:479 drop
right:3505 back:2776 right:277 wait:2282 drop
right:841 back:1352 wait:1601 drop
back:1970 right:2392 back:288 wait:2288 drop
back:2381 right:2946 wait:3406 drop
back:3044 right:1193 back:286 wait:1328 drop
right:398 back:1677 left:42 wait:1230 drop
right:3338 back:2666 front:200 wait:1116 drop
back:3066 right:1332 wait:609 drop
right:1298 back:2976 wait:2347 drop
right:281 back:1850 front:494 wait:3037 drop
back:320 right:1558 left+front:271 wait:2357 drop
back:1031 right:3494 wait:3058 drop
right:1387 back:1481 back:326 wait:1394 drop
back:2078 right:2179 front:371 wait:905 drop
back:546 right:2305 back:500 wait:2981 drop
back:205 right:2538 wait:2790 drop
back:2927 right:1088 left:343 wait:2339 drop
back:2625 right:2156 wait:3253 drop
back:890 right:3484 wait:1769 drop
right:89 back:2418 wait:1993 drop
back:1162 right:2909 wait:2449 drop
right:2021 back:963 front:298 wait:3738 drop
back:1974 right:773 wait:3998 drop
back:1668 right:1050 left+front:414 wait:1559 drop
back:1995 right:2106 left+front:427 wait:2368 drop
back:1743 right:2394 back:23 wait:777 drop
back:2850 right:1226 wait:3366 drop
right:1239 back:2099 wait:2224 drop
right:2642 back:2342 wait:2220 drop
right:3352 back:2121 wait:2380 drop
right:1260 back:1853 back:320 wait:574 drop
right:2252 back:667 wait:1737 drop
back:2709 right:3015 back:164 wait:3835 drop
back:3076 right:2699 wait:3789 drop
right:368 back:19 front:427 wait:3201 drop
right:1526 back:2604 wait:1591 drop
right:1868 back:477 back:95 wait:74 drop
right:704 back:1065 wait:2414 drop
right:3220 back:1176 left+front:167 wait:3029 drop
right:1723 back:2831 back:130 wait:2930 drop
right:3398 back:2012 wait:374 drop
back:530 right:263 wait:938 drop
back:107 right:2990 back:416 wait:3900 drop
back:1634 right:405 wait:365 drop
back:2506 right:1751 wait:2189 drop
back:1420 right:1728 wait:3971 drop
right:422 back:3008 wait:3035 drop
right:485 back:1086 right+back:459 wait:195 drop
back:877 right:3221 wait:507 drop
right:2739 back:1832 wait:2039 drop
right:1610 back:475 back:334 wait:3708 drop
back:824 right:2876 wait:1706 drop
right:3044 back:2198 wait:2595 drop
back:2231 right:3318 wait:2554 drop
back:1990 right:1380 right+back:356 wait:1420 drop
back:1095 right:2903 wait:1803 drop
back:412 right:1228 wait:1107 drop
right:2892 back:1009 front:119 wait:1670 drop
back:2580 right:2297 wait:2494 drop
right:2086 back:609 back:376 wait:1252 drop
back:2012 right:1093 left+front:260 wait:989 drop
back:721 right:1386 wait:2377 drop
back:1847 right:2843 front:290 wait:2826 drop
back:2642 right:553 back:265 wait:1351 drop
back:523 right:484 wait:921 drop
back:2602 right:360 wait:2804 drop
back:926 right:475 wait:2702 drop
right:1261 back:1729 left:440 wait:1250 drop
back:2520 right:3367 right:163 wait:2788 drop
right:2562 back:1397 wait:2123 drop
back:94 right:1553 right:78 wait:1027 drop
back:586 right:3153 left:391 wait:422 drop
back:1298 right:1228 left:205 wait:127 drop
right:320 back:569 right+back:346 wait:2831 drop
right:991 back:384 left+front:474 wait:1318 drop
back:1443 right:459 wait:3565 drop
back:1659 right:1110 wait:2542 drop
right:2971 back:2161 wait:2194 drop
back:1233 right:1612 wait:2249 drop
back:220 right:545 right:479 wait:1780 drop
back:2236 right:1124 front:291 wait:1072 drop
right:1938 back:516 wait:3051 drop
right:1529 back:282 wait:3456 drop
back:2962 right:3295 wait:1824 drop
back:541 right:2795 left+front:92 wait:2771 drop
right:3600 back:885 wait:3474 drop
right:3143 back:1374 wait:654 drop
right:637 back:1563 left+front:94 wait:1104 drop
back:2731 right:1209 wait:39 drop
back:2633 right:3339 left+front:471 wait:414 drop
right:1882 back:124 wait:1729 drop
right:1130 back:1516 back:47 wait:406 drop
back:153 right:1928 wait:3406 drop
back:2405 right:455 wait:3126 drop
right:1459 back:2257 wait:2327 drop
right:2682 back:1459 wait:1004 drop
back:2546 right:3310 front:466 wait:649 drop
right:476 back:166 right+back:197 wait:1038 drop
back:2563 right:2693 wait:1699 drop
right:1541 back:1469 wait:1397 drop
back:2864 right:1806 wait:2125 drop
right:591 back:229 wait:3651 drop
right:2101 back:705 wait:3102 drop
back:497 right:2909 right:216 wait:2587 drop
right:3415 back:715 wait:408 drop
right:1017 back:1374 wait:3213 drop
right:2772 back:1889 right+back:415 wait:2716 drop
right:2962 back:793 left+front:81 wait:2340 drop
back:1091 right:1999 back:232 wait:446 drop
back:107 right:3272 wait:1879 drop
right:3137 back:1544 wait:631 drop
right:2148 back:433 back:435 wait:2596 drop
back:3014 right:2886 wait:1600 drop
back:2228 right:21 wait:3716 drop
back:2712 right:650 right:58 wait:3174 drop
back:2284 right:2196 left+front:31 wait:2101 drop
back:1750 right:888 wait:3832 drop
back:2968 right:2112 wait:2828 drop
back:2676 right:2506 back:80 wait:2322 drop
right:2637 back:198 left:348 wait:3338 drop
back:184 right:1961 wait:85 drop
right:3519 back:1277 back:105 wait:2436 drop
right:545 back:2300 wait:2607 drop
right:1837 back:2054 wait:2862 drop
right:1619 back:2861 wait:2029 drop
right:3346 back:1140 wait:1062 drop
back:1144 right:2321 wait:2547 drop
right:342 back:2994 right:152 wait:1044 drop
right:1033 back:1430 back:26 wait:610 drop
back:1035 right:533 left+front:295 wait:2533 drop
right:812 back:2224 wait:982 drop
right:2365 back:570 right:62 wait:2561 drop
back:627 right:316 back:215 wait:1709 drop
back:563 right:2795 wait:2237 drop
right:303 back:988 right:358 wait:2944 drop
back:1461 right:1626 right+back:93 wait:1424 drop
right:2015 back:2192 front:126 wait:2889 drop
right:1898 back:89 wait:2548 drop
right:2427 back:422 wait:1044 drop
back:238 right:2532 wait:1292 drop
back:542 right:654 back:344 wait:2402 drop
back:3050 right:1007 wait:1625 drop
back:2899 right:497 wait:1572 drop
back:2119 right:2706 wait:2368 drop
back:2969 right:1042 wait:3312 drop
right:825 back:2304 wait:2232 drop
right:2513 back:944 right:363 wait:2746 drop
back:2059 right:2270 wait:3963 drop
right:1121 back:2710 back:70 wait:2741 drop
back:530 right:3403 wait:1859 drop
right:3087 back:183 right+back:295 wait:3368 drop
back:997 right:1377 right+back:41 wait:3466 drop
back:1809 right:1731 wait:2438 drop
right:2056 back:778 wait:807 drop
back:1473 right:953 left:254 wait:181 drop
back:2501 right:3416 wait:3497 drop
back:1921 right:1169 wait:265 drop
right:3547 back:2316 back:427 wait:2096 drop
right:3449 back:2344 front:260 wait:3936 drop
right:201 back:2261 front:321 wait:3067 drop
right:1299 back:611 left+front:423 wait:3239 drop
right:3177 back:1478 left+front:424 wait:96 drop
back:2382 right:2357 left+front:27 wait:413 drop
right:1360 back:1379 wait:141 drop
back:1516 right:2611 right+back:62 wait:3469 drop
right:2210 back:1827 wait:3319 drop
back:13 right:2228 wait:1478 drop
back:598 right:876 wait:1654 drop
right:1299 back:2083 wait:1398 drop
right:3489 back:1064 left:412 wait:2583 drop
right:1010 back:1087 wait:2350 drop
back:2533 right:3218 right:483 wait:3834 drop
back:1694 right:1094 left+front:391 wait:2625 drop
back:961 right:1076 right+back:265 wait:192 drop
right:3021 back:2097 wait:3321 drop
back:2226 right:835 wait:1391 drop
back:2114 right:1212 front:429 wait:3061 drop
right:152 back:117 right:474 wait:2281 drop
right:166 back:2895 right:139 wait:470 drop
back:532 right:2406 wait:1877 drop
right:804 back:226 wait:1371 drop
right:2516 back:2962 right+back:24 wait:57 drop
back:132 right:2001 left+front:40 wait:37 drop
back:346 right:942 left+front:122 wait:857 drop
back:1182 right:1814 front:186 wait:1605 drop
back:300 right:2676 wait:768 drop
right:2803 back:2552 wait:2380 drop
right:1745 back:2513 back:30 wait:3809 drop
right:429 back:2699 wait:2384 drop
back:1388 right:1407 wait:799 drop
right:2873 back:2106 wait:3408 drop
right:2490 back:2308 wait:3024 drop
right:2358 back:1843 front:365 wait:3356 drop
right:2148 back:1235 wait:1061 drop
back:1270 right:1046 wait:187 drop
right:3202 back:1874 wait:950 drop
back:1819 right:2080 wait:3790 drop
back:2851 right:1374 back:47 wait:2629 drop
back:1459 right:455 left+front:399 wait:221 drop
back:1551 right:1255 front:321 wait:3596 drop
back:203 right:3223 wait:1346 drop
back:2750 right:491 right+back:170 wait:3930 drop
right:1677 back:2488 right+back:378 wait:2824 drop
right:749 back:3094 back:235 wait:3797 drop
back:1890 right:2156 wait:1669 drop
back:2489 right:948 wait:2579 drop
right:919 back:997 left+front:97 wait:2949 drop
right:1225 back:3046 right+back:371 wait:1258 drop
back:2039 right:1819 wait:127 drop
right:1518 back:1789 wait:2102 drop
back:1300 right:2005 wait:1197 drop
right:3319 back:2244 front:405 wait:354 drop
back:2014 right:2616 wait:3564 drop
right:2480 back:3063 right:47 wait:419 drop
back:2110 right:2444 left:472 wait:279 drop
back:12 right:893 right+back:456 wait:86 drop
back:225 right:271 front:190 wait:3215 drop
back:2504 right:76 wait:1920 drop
right:819 back:1090 wait:2136 drop
back:956 right:1029 left:142 wait:3973 drop
right:2274 back:2869 front:228 wait:490 drop
back:2304 right:65 wait:383 drop
back:757 right:3119 front:483 wait:3301 drop
right:400 back:240 wait:599 drop
back:1815 right:257 right+back:166 wait:3939 drop
back:238 right:1410 right:360 wait:758 drop
back:235 right:488 right+back:79 wait:358 drop
back:3041 right:3220 wait:2924 drop
right:1032 back:2159 wait:2959 drop
right:132 back:2965 wait:1334 drop
right:1433 back:1463 wait:3778 drop
right:2701 back:2521 wait:1583 drop
back:1745 right:366 wait:2004 drop
back:1407 right:3593 wait:466 drop
right:981 back:296 wait:2180 drop
right:1244 back:1372 front:200 wait:1293 drop
back:1930 right:1622 front:106 wait:1237 drop
back:519 right:2321 right+back:341 wait:623 drop
back:659 right:553 wait:1039 drop
right:964 back:1457 back:178 wait:316 drop
right:1754 back:630 wait:3753 drop
right:440 back:638 right:265 wait:2189 drop
back:191 right:143 wait:3012 drop
right:1499 back:2079 wait:3202 drop
