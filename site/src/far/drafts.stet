// The draft that each far mountain is made from, in the order of their numbers. scout.tests found
// them. Links and saved games rely on them, so they're never to be scouted again.
import ./ranges { Far }

pub fn draft_of(far: Far) -> Int {
  match far.size {
    :hill => hills[far.number - 1]
    :fell => fells[far.number - 1]
    :peak => peaks[far.number - 1]
  }
}

const hills: List<Int> = [
  521, 2587, 13523, 21, 7, 68, 1011, 5651, 11502, 21, 5032, 1000, 1531, 10358, 2504, 1, 4531, 5032,
  373, 6021, 1566, 685, 3003, 2523, 1047, 4500, 2144, 1502, 620, 2500, 1063, 8, 1516, 6507, 525,
  1029, 7126, 1564, 4507, 1110, 597, 24, 1552, 6503, 3085, 4, 2528, 6275, 9000, 4, 3002, 11524,
  2030, 1668, 6516, 515, 1217, 3163, 6088, 1507, 8501, 1028, 9511, 507, 3563, 1500, 40, 2004, 503,
  1051, 6507, 1005, 0, 2502,
]

const fells: List<Int> = [
  1525, 1003, 504, 569, 2116, 2, 4507, 2003, 517, 1183, 26, 34, 3019, 1504, 1029, 2032, 1011, 505,
  1520, 16, 89, 510, 2523, 4661, 1539, 1510, 2010, 2001, 2510, 1509, 0, 9, 517, 567, 2047, 919,
  1003, 357, 1005, 1014, 2500, 2185, 76, 8581, 540, 393, 1015, 516, 52, 7, 501, 544, 2524, 1002,
  2031, 572, 2007, 514, 4020, 1005, 508, 58, 1012, 648, 63, 600, 24, 30, 1153, 503, 2004, 507, 4001,
  2001,
]

const peaks: List<Int> = [
  21, 543, 572, 2028, 17, 5015, 2004, 2002, 1416, 1006, 18, 1526, 2005, 1032, 518, 1001, 113, 506,
  83, 711, 2500, 508, 5001, 2500, 3015, 539, 1085, 2502, 501, 510, 2572, 16, 1037, 1067, 1008, 71,
  5016, 8259, 2011, 4856, 1028, 3, 112, 4022, 3514, 4178, 1003, 3, 502, 2028, 3, 515, 501, 5036,
  1036, 5, 1027, 14, 2188, 1, 2527, 0, 13, 8, 1018, 2030, 502, 563, 12, 26, 523, 1501, 3573, 18,
]
