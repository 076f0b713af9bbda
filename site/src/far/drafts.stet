// The draft that each far mountain is made from, in the order of their numbers. scout.tests found
// them. Links and saved games rely on them, so they're never to be scouted again.
import ./ranges { Far }

pub fn draft_of(far: Far) -> Int {
  match far.size {
    :hill => hills[far.number - 1]
    :fell => fells[far.number - 1]
    :peak => peaks[far.number - 1]
  }
}

const hills: List<Int> = [
  521, 2587, 13523, 2506, 7, 68, 1011, 5651, 11502, 21, 5032, 1000, 1531, 10358, 2504, 1, 4531,
  5032, 373, 6021, 1566, 685, 3003, 3076, 1047, 4500, 2144, 1502, 1012, 7023, 1063, 8, 1516, 6507,
  525, 1029, 7126, 1564, 4507, 1110, 597, 24, 1552, 6503, 3085, 4, 2528, 6275, 9000, 4, 3002, 11524,
  2030, 1668, 6516, 515, 1217, 3163, 6088, 1507, 8501, 1028, 9511, 507, 3563, 1500, 40, 5505, 503,
  5001, 6507, 1005, 0, 2502, 5550, 4018, 3041, 2010, 1539, 2, 2002, 1550, 1102, 4030, 36, 3600,
  2015, 14003, 730, 4506, 14, 1529, 7046, 5000, 1051, 3598, 2003, 1284, 2089, 7001, 1511, 5002,
  2011, 5509, 6506, 1007, 3000, 1017, 9017, 2879, 8008, 11506, 7500, 1517, 2056, 9000, 2510, 19,
  9020, 8576, 1003, 1543, 2000, 13069, 1006, 1503, 1511, 1003, 3004, 1, 1504, 4028, 1514, 7503,
  35510, 1027, 3578, 15008, 4689, 1, 1509, 24, 2009, 1006, 3535, 1503, 1507, 4002, 7003, 502, 1519,
  1509, 671, 511, 7001, 2506, 2049, 507, 5501, 60, 8503, 6000, 1006, 1143, 3003, 2023, 7015, 2507,
  13531, 1562, 8009, 5668, 7, 109, 3518, 2504, 1643, 5032, 1520, 7064, 585, 1501, 59, 508, 3500, 3,
  92, 2023, 1590, 205, 3004, 8546, 1012, 4024, 2527, 1014, 5020, 3003, 14, 5556, 4526, 15550, 6502,
  4, 8564, 561, 2019, 7056, 2081, 2829, 2, 1009, 5542, 4043, 123, 16025, 1502, 1500, 14, 3497, 2031,
  2002, 1501, 5510, 10016, 4012, 1026, 8, 2539, 1007, 2554, 6051, 1519, 6584, 3, 1604, 15501, 2536,
  2539, 1003, 503, 4022, 3002, 3532, 5043, 15503, 3002, 4508, 3001, 3570, 1125, 2512, 4504, 525, 60,
  3093, 295, 1031, 2826, 2502, 3009, 19, 7500, 3500, 4006, 2001, 4010, 1812, 6502, 1518, 3132, 511,
  2065, 4, 4087, 1503, 6558, 7017, 4444, 1005, 17598, 4508, 5017, 1630, 620, 2583, 523, 5201, 2509,
  1000, 3000, 1013, 2002, 9520, 3052, 5026, 9500, 1018, 9024, 4000, 12530, 10502, 1510, 4, 4500,
  2405, 7500, 1040, 4010, 2000, 9018, 2500, 2546, 4605, 5530, 8552, 2510, 527, 1003, 22, 540, 20500,
  3004, 1547, 9006, 3137, 4518, 1503, 1015, 2660, 8570, 557, 5085, 14513, 2096, 533, 13, 14, 23,
  8571, 4001, 1066, 77, 8, 510, 87, 81, 515, 8527, 3042, 21, 3504, 2500, 10525, 17008, 1003, 4001,
  4049, 1032, 500, 1501, 1012, 2715, 14027, 6002, 2063, 1, 3, 9016, 5724, 504, 1, 12070, 26149, 6,
  27, 1610, 5005, 1287, 2980, 1003, 1508, 2677, 11052, 3503, 547, 508, 7005, 2040, 3513, 5002, 2519,
  4506, 3009, 1, 4002, 4186, 2758, 1504, 7019, 16, 159, 3004, 4040, 1179, 4504, 3003, 1050, 0, 694,
  4017, 1005, 5176, 3, 1506, 2521, 4507, 12586, 1602, 1504, 3029, 6015, 6010, 11520, 1501, 5006, 11,
  7007, 17, 2010, 3068, 5197, 2011, 8513, 6501, 2525, 2533, 637, 2, 3630, 544, 1021, 1027, 13037,
  8002, 5168, 1004, 6517, 7005, 2008, 552, 45, 1070, 4542, 553, 525, 22512, 4170, 1014, 501, 2008,
  510, 2532, 9014, 1005, 14502, 7, 1332, 2011, 3509, 501, 11, 4010, 500, 12002, 4042, 31, 26, 2008,
  3000, 2501, 1510, 13, 520, 1502, 15507, 5001, 1053, 731, 9028, 8182, 9017, 18, 388, 9, 1010, 3522,
  1007, 1501, 1859, 508, 164, 7030, 819, 37, 501, 4030, 3504, 3, 6502, 1535, 2006, 1502, 6022, 2501,
  1004, 3512, 4003, 5063, 2007, 5009, 10504, 2048, 3003, 3011, 21, 6533, 8, 6219, 3275, 68, 537, 2,
  9500, 27312, 14030, 2000, 1018, 8017, 504, 1559, 5514, 5506, 1006, 8294, 6001, 6, 598, 3518, 366,
  527, 15712, 4700, 29011, 2528, 2000, 1025, 7507, 2537, 5547, 2606, 5, 2003, 7505, 7504, 2508, 106,
  3017, 8012, 663, 188, 1135, 1521, 1502, 1032, 4, 4009, 1003, 3504, 8500, 130, 9011, 12007, 3004,
  2546, 4006, 1502, 1000, 6503, 1530, 75, 13103, 2015, 3594, 4, 11, 9511, 3500, 4514, 4, 2009, 5503,
  5015, 9010, 1044, 1584, 5529, 1083, 523, 3503, 4012, 269, 6520, 505, 11002, 513, 7504, 3002, 505,
  2503, 4006, 3578, 1000, 5010, 5584, 2004, 8530, 13526, 1056, 52, 10015, 7547, 0, 2018, 9540, 3,
  3020, 1053, 8, 1116, 4019, 3003, 3726, 1029, 3017, 2002, 1010, 2017, 1030, 516, 535, 2064, 9017,
  2037, 2076, 1515, 4003, 5509, 3034, 9018, 1012, 9528, 34, 2166, 2425, 7524, 1511, 4015, 38, 1004,
  3039, 10571, 5572, 9171, 1004, 521, 13519, 5003, 518, 8500, 2506, 2503, 608, 3007, 224, 2608,
  1500, 1003, 37, 4, 6510, 1515, 1065, 18003, 5649, 15057, 10510, 500, 1507, 1008, 1500, 8001, 1007,
  4275, 1004, 2533, 4535, 7, 2005, 604, 508, 9298, 2504, 10029, 12518, 538, 5, 7014, 11018, 5, 525,
  1003, 4012, 505, 1500, 1033, 3517, 5502, 1007, 2, 26072, 10326, 4, 2506, 2503, 8018, 2939, 3608,
  27512, 1506, 1007, 2543, 1007, 702, 1524, 5014, 12, 1069, 10553, 535, 8503, 4505, 1518, 1182,
  6003, 1, 1, 88, 1502, 519, 3754, 5594, 31012, 503, 19017, 3501, 5651, 15538, 1001, 8, 2513, 7196,
  14506, 2569, 10, 3013, 6511, 4024, 10503, 1075, 1502, 3503, 596, 2537, 8005, 2518, 4500, 5001, 13,
  11001, 1525, 28, 3014, 50, 19512, 0, 1596, 7121, 2012, 1116, 6000, 3500, 10504, 2007, 6500, 1564,
  2, 107, 1554, 1012, 2521, 2020, 2620, 1149, 3518, 4685, 13, 5015, 1036, 1000, 18511, 1034, 3510,
  1050, 10001, 1569, 29, 500, 9008, 4515, 0, 6011, 11, 1005, 121, 3505, 1513, 2506, 5001, 503, 6504,
  15003, 207, 2000, 12527, 1505, 1027, 538, 1510, 19280, 7002, 1508, 9, 2512, 8007, 1504, 6, 78,
  6042, 13508, 1010, 1, 3002, 10042, 12, 2560, 2710, 1052, 3144, 1018, 539, 5006, 4509, 1505, 501,
  2550, 9598, 149, 10528, 2146, 2531, 3560, 506, 549, 1003, 1000, 41, 507, 11595, 6508, 1509, 3002,
  16, 506, 13831, 230, 4506, 8500, 18, 1504, 2502, 677, 1019, 10005, 6016, 523, 52, 15026, 8001,
  503, 526, 0, 1025, 7504, 507, 1502, 5512, 1503, 1000, 548, 5003, 49, 3024, 1519, 504, 30, 546,
  3509, 1007, 2502, 11500, 4777, 1534, 8011, 1001, 14006, 3009, 2502, 4518, 503, 1019, 1023, 4060,
  4500, 17003, 3515, 21, 1260, 2010, 2275, 1586, 538, 520, 1045, 3518, 2522, 2002, 501, 6165, 4004,
  3739, 1004, 2007, 2037, 6, 4507, 15036, 36, 3004, 8530, 1016, 6002, 27, 5005, 6023, 10502, 1042,
  5040, 573, 4502, 14, 9, 9507, 3006, 2500, 525, 236, 6003, 15500, 503, 2, 5510, 2022, 13, 1507,
  614, 4590, 501, 4004,
]

const fells: List<Int> = [
  1525, 1003, 504, 569, 2116, 2, 4507, 2003, 517, 1183, 26, 34, 3019, 1504, 13176, 2032, 1011, 505,
  1520, 16, 89, 1507, 2523, 4661, 1539, 1510, 2010, 2001, 2510, 1509, 0, 9, 517, 567, 2047, 919,
  1003, 357, 1005, 1014, 2500, 2185, 76, 8581, 540, 393, 1015, 516, 52, 7, 501, 544, 2524, 1002,
  2031, 572, 2007, 514, 4020, 1005, 508, 58, 1012, 648, 63, 600, 24, 30, 1153, 503, 2004, 507, 4001,
  2001, 12, 3053, 1000, 2508, 507, 500, 632, 1015, 4162, 4046, 636, 5505, 532, 2010, 3074, 502,
  3002, 1003, 1, 1533, 510, 2051, 3510, 1523, 76, 74, 1569, 175, 1632, 1560, 559, 1285, 19, 2500,
  502, 2, 2507, 501, 514, 1640, 697, 1528, 2504, 1513, 2053, 227, 1066, 4093, 514, 1003, 1036, 27,
  508, 13, 1507, 6523, 12, 726, 23, 1008, 37, 2007, 6619, 0, 27, 575, 4504, 71, 1111, 0, 1501, 1562,
  3516, 3013, 50, 588, 1505, 13953, 7, 743, 0, 587, 48, 12, 1052, 3503, 101, 2047, 1012, 0, 3570,
  511, 6000, 1010, 0, 2, 3558, 75, 5, 190, 2072, 1536, 542, 1583, 4569, 2524, 1008, 515, 1008, 1105,
  532, 3559, 32, 506, 512, 569, 1021, 2076, 7, 1502, 1523, 1502, 2512, 5002, 2518, 11, 5001, 1669,
  1511, 2133, 9, 1000, 14, 2023, 519, 3188, 1333, 1019, 1151, 1003, 4066, 1134, 1085, 3025, 15,
  1019, 6011, 1603, 501, 169, 7, 1510, 57, 501, 231, 1005, 28, 901, 37, 235, 510, 1433, 1425, 101,
  35, 538, 6593, 2776, 500, 4, 6, 47, 747, 1, 6057, 1078, 2514, 1093, 2532, 3068, 2006, 1010, 1029,
  3533, 519, 2642, 766, 1010, 1001, 1046, 15, 14, 1, 2013, 1008, 1821, 5525, 5016, 6019, 808, 1003,
  3043, 1019, 2491, 1, 1014, 526, 35, 21, 1591, 4016, 121, 2242, 2, 1011, 2, 14, 223, 3541, 3634,
  500, 4589, 14, 1056, 2, 1572, 2244, 2003, 1004, 16, 1012, 7, 1001, 1002, 49, 498, 1002, 3505, 510,
  80, 1000, 1003, 3543, 0, 1530, 54, 429, 4009, 551, 1014, 2121, 3, 7067, 534, 557, 500, 1, 6113,
  3505, 27, 3, 14, 107, 500, 1506, 521, 1534, 64, 3012, 2536, 3680, 510, 1500, 2019, 1020, 49, 1587,
  9, 2, 30, 2595, 3001, 3507, 1418, 316, 501, 31, 4, 2, 5581, 631, 35, 2544, 1001, 3501, 1006, 2004,
  13, 1502, 25, 2003, 3518, 6007, 9, 317, 10, 1600, 650, 49, 1018, 4547, 3, 506, 51, 3526, 500, 525,
  7617, 1049, 3004, 581, 3149, 508, 1003, 3005, 500, 1025, 4029, 2001, 3511, 65, 4, 500, 503, 4561,
  3000, 56, 2003, 1096, 4, 69, 1016, 1004, 1012, 30, 1060, 8743, 2091, 1047, 1047, 1139, 142, 0,
  231, 1000, 178, 705, 1027, 56, 1596, 2526, 501, 2008, 1000, 508, 500, 2011, 26, 1532, 1716, 1021,
  14, 2519, 520, 3134, 559, 2505, 1198, 1013, 517, 3509, 1, 560, 4012, 14, 15, 1506, 648, 0, 567,
  2001, 1763, 8024, 1543, 595, 13522, 0, 516, 505, 2084, 1286, 1, 4531, 2136, 1, 31, 184, 1543,
  1000, 8, 15, 2, 6, 1236, 4509, 3512, 76, 1500, 1000, 3, 3603, 2505, 564, 31, 14, 1514, 1038, 1638,
  15, 502, 1013, 520, 507, 1533, 1005, 2503, 2119, 1527, 1667, 3012, 2009, 1011, 1, 19, 1018, 578,
  2005, 1, 503, 13, 0, 502, 33, 532, 2513, 39, 500, 7, 524, 3533, 1507, 55, 501, 509, 1002, 198,
  7143, 587, 3514, 106, 2002, 7514, 1953, 5, 2003, 74, 2002, 1008, 8, 15, 117, 40, 3, 4502, 0, 510,
  501, 558, 3036, 502, 590, 2042, 567, 1010, 2174, 504, 53, 2153, 1003, 536, 1080, 514, 511, 511,
  2020, 586, 1535, 4566, 2030, 1, 2505, 3501, 515, 29, 4004, 16, 35, 3007, 4503, 10, 291, 504, 508,
  13, 1000, 213, 12, 42, 2072, 10041, 0, 1506, 0, 1037, 5074, 5003, 1632, 132, 2005, 1068, 1005,
  4025, 535, 4, 527, 595, 3032, 1017, 1504, 2191, 1000, 309, 621, 2533, 14, 1142, 9502, 1500, 501,
  1502, 593, 4505, 2523, 4011, 2028, 665, 551, 4, 1331, 590, 907, 2531, 2003, 1001, 502, 2013, 510,
  1021, 4028, 53, 2522, 444, 2007, 2016, 1138, 1501, 776, 1000, 3008, 1755, 2512, 1, 917, 89, 17,
  2030, 502, 21, 536, 2094, 1016, 3191, 554, 1707, 2054, 74, 501, 0, 508, 1543, 3039, 1520, 5003,
  4510, 3569, 509, 2016, 2027, 509, 1, 1490, 566, 1006, 2529, 3, 6, 18054, 144, 1051, 1170, 4580,
  2501, 1519, 37, 81, 41, 549, 618, 384, 1072, 4102, 1182, 1, 1064, 1543, 302, 196, 119, 70, 2008,
  52, 69, 12, 1502, 17, 1227, 1528, 7511, 1582, 1001, 2510, 2508, 3558, 1010, 2617, 3, 503, 165,
  3035, 4003, 1422, 1000, 2021, 1702, 6004, 1656, 1509, 10, 3, 1023, 6, 573, 1199, 6, 184, 1022, 50,
  2116, 1, 17, 2061, 18, 539, 11, 625, 504, 2074, 1244, 2502, 2059, 1500, 2503, 6, 7029, 2500, 1,
  1034, 533, 11, 508, 523, 505, 23, 5003, 3504, 515, 1093, 534, 1532, 11566, 2023, 543, 899, 1500,
  1040, 1000, 49, 517, 2015, 11, 3005, 1956, 4301, 106, 6039, 26, 98, 1201, 3, 1079, 2561, 1, 1506,
  1502, 4368, 139, 1527, 500, 10, 1187, 504, 2503, 1022, 531, 4134, 2018, 17, 49, 3026, 2006, 138,
  2512, 1514, 502, 534, 2507, 2502, 1013, 595, 16, 2510, 3014, 0, 6562, 1515, 1533, 8526, 22, 90,
  570, 43, 4510, 335, 2, 504, 93, 1505, 2006, 1152, 1583, 1500, 153, 1500, 1002, 1516, 5, 2520,
  1620, 2002, 1722, 1502, 522, 1042, 110, 1558, 3, 2000, 552, 6, 308, 3818, 579, 7, 5, 1020, 1036,
  11, 30, 1502, 19, 1502, 4001, 9004, 8502, 511, 44, 3020, 2034, 1391, 126, 1027, 33, 261, 1519,
  1509, 540, 598, 8588, 506, 1542, 2, 3008, 4535, 5031, 3006, 20, 1010, 1505, 7004, 521, 5, 534,
  1209, 10005, 519, 1009, 1002, 4147, 3542, 168, 8, 49, 1023, 15, 10, 15, 4642, 658, 2009, 3668,
  4533, 2029, 1558, 503, 1104, 532, 569, 261, 1005, 56, 7, 699, 540, 74, 2090, 3006, 513, 1025, 0,
  4594, 1032, 502, 1501, 1087, 500, 1072, 541, 1149, 4767, 1093, 2000, 34, 10, 29, 3530, 1066, 1522,
  3520, 98, 18, 0, 3615, 9, 531, 44, 461, 46, 6022, 1043, 2699, 656, 12, 2009, 8525, 1709,
]

const peaks: List<Int> = [
  21, 2003, 572, 2028, 17, 5015, 2004, 2002, 1416, 1006, 18, 1526, 2005, 1032, 518, 1001, 113, 506,
  83, 711, 2500, 508, 5001, 2500, 3015, 539, 1085, 2502, 501, 510, 2572, 16, 1037, 1067, 1008, 71,
  5016, 8259, 2011, 4856, 1028, 3, 112, 4022, 3514, 4178, 1003, 3, 502, 2028, 3, 515, 501, 5036,
  1036, 5, 1027, 14, 2188, 1, 2527, 0, 13, 8, 1018, 2030, 502, 563, 12, 26, 523, 1501, 3573, 18, 81,
  7006, 2009, 3, 14, 1547, 2026, 24, 0, 1504, 1501, 1017, 1000, 4, 1049, 2024, 2566, 3343, 171, 1,
  2037, 517, 4047, 505, 4001, 2036, 4542, 2504, 2, 1058, 1503, 636, 34, 2001, 0, 1547, 504, 1514,
  3003, 2518, 2579, 1, 15, 507, 556, 502, 506, 554, 3011, 0, 519, 16, 1001, 46, 4024, 548, 2011,
  5506, 1004, 792, 28, 3041, 1016, 545, 12, 543, 2502, 1613, 13, 2030, 1626, 688, 179, 512, 2502,
  2079, 2072, 1010, 103, 15, 70, 2510, 1592, 1578, 7, 64, 10, 1002, 2534, 1026, 2083, 513, 3523,
  1526, 17, 160, 2006, 515, 66, 526, 501, 511, 162, 43, 0, 1517, 1254, 1504, 31, 3, 293, 6505, 157,
  1500, 2, 87, 1525, 0, 1004, 9500, 546, 1506, 1601, 0, 612, 544, 7, 2565, 2092, 2044, 72, 524, 500,
  8065, 78, 6, 1213, 4037, 1, 3523, 500, 511, 545, 47, 3, 1441, 38, 501, 190, 1015, 17, 1040, 509,
  1757, 506, 9, 2500, 1148, 6, 10, 23, 3005, 2505, 1000, 513, 21, 960, 0, 12, 6056, 1505, 9096,
  1517, 1363, 5155, 1007, 4035, 1575, 1711, 1000, 8520, 1030, 1003, 515, 151, 113, 1017, 508, 507,
  1018, 524, 5517, 35, 578, 502, 1002, 5000, 1008, 3, 500, 6, 0, 2500, 2657, 1501, 549, 3511, 3005,
  209, 1560, 5000, 3007, 1619, 38, 2576, 1108, 1068, 22, 1145, 2053, 2514, 5126, 575, 1003, 2507,
  3010, 2516, 1532, 11, 6, 37, 629, 1053, 6, 3, 506, 2, 1, 2007, 5, 5, 1501, 256, 5, 2509, 507,
  1011, 2502, 1, 1071, 45, 535, 1005, 1014, 500, 51, 500, 50, 1589, 553, 4, 3, 506, 3, 3, 1086, 122,
  2250, 3896, 508, 1007, 0, 1010, 2037, 2674, 520, 2060, 1501, 507, 1025, 92, 5, 110, 4168, 527,
  608, 7515, 2025, 3007, 515, 1575, 6505, 1775, 503, 703, 5517, 3072, 9, 1530, 10, 561, 3581, 11,
  98, 5, 41, 569, 516, 1009, 16, 1006, 3027, 269, 522, 14, 1051, 7, 526, 676, 1005, 83, 2502, 105,
  5, 1507, 6, 518, 503, 500, 1553, 15, 513, 523, 16, 3000, 3004, 1, 1004, 1500, 1749, 7, 1060, 503,
  2, 3003, 1135, 5069, 3004, 2040, 3513, 1509, 1094, 3547, 40, 503, 3515, 134, 502, 4704, 0, 525,
  3007, 523, 105, 2065, 507, 3022, 80, 2664, 9003, 4045, 143, 510, 1510, 144, 1012, 0, 5, 1002,
  2003, 2273, 2039, 1505, 15, 9, 2006, 2, 1009, 1500, 539, 503, 6503, 13, 4010, 500, 2, 17, 2519,
  2002, 4510, 504, 2010, 561, 15, 1008, 1517, 533, 109, 3001, 1015, 13017, 649, 1028, 232, 1503,
  1062, 2, 502, 5, 46, 2004, 6, 2567, 3006, 546, 3000, 20, 3018, 2007, 632, 1002, 3017, 501, 2000,
  17, 32, 5530, 22, 1003, 53, 4014, 6539, 1017, 536, 3581, 528, 25, 25, 44, 1532, 507, 588, 1025,
  1011, 4, 532, 1004, 743, 514, 2012, 1, 1, 179, 3056, 33, 3, 6002, 29, 1040, 2047, 186, 2528, 1056,
  6022, 1018, 2016, 1566, 3001, 158, 1505, 2, 33, 19, 45, 1510, 12, 1018, 527, 528, 2, 2516, 520,
  3006, 15, 502, 1510, 8, 199, 2000, 3004, 501, 2510, 501, 1013, 617, 565, 502, 2048, 0, 520, 1171,
  2, 8, 1501, 7, 2, 14, 49, 517, 524, 1, 9, 2, 35, 4, 40, 28, 503, 3684, 30, 1036, 0, 2500, 2036,
  1416, 1009, 2507, 248, 35, 1003, 1506, 1550, 65, 5007, 268, 502, 2809, 24, 503, 2003, 1265, 3012,
  2000, 6009, 5061, 2613, 3502, 21, 5, 501, 1013, 4504, 4, 4547, 171, 1523, 1501, 1513, 551, 2026,
  2541, 1046, 2001, 516, 1, 3312, 695, 506, 2006, 0, 2, 3049, 511, 18, 2061, 2019, 626, 16, 2133, 4,
  2500, 1012, 3011, 26, 568, 2500, 4623, 2121, 56, 505, 4, 584, 2114, 4087, 3014, 0, 709, 516, 1015,
  2500, 3, 9, 41, 3544, 1010, 4005, 2001, 508, 1515, 34, 1, 50, 517, 1500, 0, 1, 503, 2, 2014, 17,
  522, 17, 17, 43, 2020, 1002, 501, 516, 516, 1007, 2574, 2002, 4005, 541, 505, 1517, 3, 3502, 3029,
  1594, 502, 504, 3004, 1037, 517, 8, 513, 206, 515, 4005, 1035, 1095, 535, 1586, 3, 37, 503, 624,
  2509, 524, 1014, 516, 1096, 4517, 5227, 52, 17, 1504, 6500, 4013, 49, 544, 2000, 1004, 3, 1714,
  28, 4072, 5, 1026, 5520, 1024, 14, 1504, 1124, 2553, 509, 146, 6071, 1006, 2031, 1000, 5, 7, 1504,
  3106, 7, 1015, 1690, 11, 8, 1, 1923, 1018, 1508, 5, 51, 29, 640, 115, 9028, 4500, 7500, 1519, 193,
  20, 0, 7, 12, 525, 25, 1002, 1623, 2017, 3624, 33, 502, 9, 1065, 1003, 502, 2000, 62, 2509, 503,
  1006, 3542, 7, 1501, 595, 2618, 1560, 2507, 1535, 1000, 2513, 4033, 0, 523, 8549, 132, 50, 47,
  2003, 2615, 3005, 5, 504, 2606, 3000, 8011, 7000, 2518, 3, 1, 167, 594, 8, 8500, 504, 2032, 505,
  3502, 2005, 2011, 1010, 1, 502, 544, 1050, 107, 518, 6005, 4510, 20, 620, 76, 1016, 5, 1001, 7003,
  3, 0, 0, 2507, 19, 10, 23, 73, 1011, 1, 515, 1001, 1505, 500, 4522, 1002, 502, 1513, 500, 107, 1,
  501, 0, 504, 1018, 1505, 2034, 9, 1532, 1, 3508, 504, 1020, 500, 2001, 505, 13, 2730, 381, 1209,
  2502, 2182, 2523, 8, 616, 43, 539, 135, 513, 2, 1527, 510, 6, 4501, 508, 1003, 2001, 2500, 4333,
  537, 9, 27, 526, 1003, 2011, 5, 1013, 1002, 518, 1501, 1052, 27, 7, 1010, 35, 512, 198, 539, 2008,
  177, 1501, 3509, 2031, 68, 100, 1047, 1006, 1574, 3560, 1070, 1090, 1004, 1513, 3510, 558, 502,
  2546, 1005, 1527, 1508, 3012, 6000, 4161, 167, 32, 509, 4534, 1508, 573, 2514, 501, 832, 11, 3, 3,
  920, 29, 6005, 1857, 2602, 1501, 101, 576, 517,
]
