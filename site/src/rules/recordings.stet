// A perfect flight for each island and goal, which the page can play back. They were found by a
// search, and the tests fly them, so every island is known to be winnable.
import ./flight { Flight }
import ./levels { Level }

// Whether the recorded player is holding the key in the coming tick.
pub fn wants_beat(level: Level, today: Flight) -> Bool {
  match today.goal {
    :nest => nest_presses(level).has(today.ticks)
    :eyrie => eyrie_presses(level).has(today.ticks)
  }
}

// The ticks in which each wingbeat begins.
fn nest_presses(level: Level) -> List<Int> {
  match level {
    :pippin => [
      100, 120, 135, 150, 165, 300, 410, 425, 440, 455, 470, 485, 685, 700, 715, 870, 885, 915, 930,
      975, 1005, 1020, 1035, 1135, 1150, 1205, 1235, 1250, 1320, 1345, 1360, 1375, 1390, 1595, 1645,
      1695, 1725, 1740, 1845, 1890, 2020, 2070, 2115, 2130, 2145, 2280, 2330, 2380, 2455, 2470,
      2610, 2660, 2830, 2845, 2860,
    ]
    :haymaker => [
      85, 100, 115, 130, 145, 270, 285, 305, 320, 335, 365, 400, 535, 560, 575, 835, 850, 865, 930,
      960, 975, 990, 1005, 1060, 1075, 1090, 1415, 1430, 1575, 1630, 1650, 1665, 1715, 1765, 1815,
      1875, 1890, 1905, 2130, 2145, 2355, 2470, 2520, 2595, 2610, 2625, 2725, 2740, 2755,
    ]
    :contrary => [
      130, 180, 195, 210, 225, 265, 285, 465, 540, 580, 595, 615, 685, 700, 715, 855, 870, 910, 930,
      945, 980, 995, 1010, 1160, 1175, 1270, 1290, 1335, 1390, 1405, 1420, 1565, 1585, 1605, 1655,
      1680, 1695, 1710, 1725, 1985, 2025, 2040, 2055, 2345, 2420, 2435, 2450, 2795, 2815, 2830,
      2845, 2860,
    ]
    :long_carry => [
      70, 85, 100, 115, 130, 145, 420, 435, 450, 480, 495, 670, 685, 700, 715, 790, 805, 820, 835,
      850, 865, 1140, 1155, 1170, 1205, 1220, 1390, 1405, 1420, 1435, 1525, 1540, 1555, 1570, 1585,
      1860, 1875, 1890, 1925, 1940, 1955, 2125, 2140, 2155, 2275, 2290, 2305, 2510, 2545, 2560,
      2575, 2620, 2635, 2650, 2825, 2840, 2855,
    ]
    :dry_teeth => [
      95, 110, 125, 140, 155, 240, 380, 395, 410, 425, 525, 540, 625, 640, 655, 860, 875, 890, 905,
      930, 945, 960, 1095, 1115, 1130, 1145, 1215, 1240, 1255, 1270, 1360, 1375, 1630, 1645, 1660,
      1675, 1875, 1895, 1910, 1930, 1945, 1960, 1975, 1990, 2140, 2355, 2370, 2385, 2400, 2610,
      2645, 2660, 2675, 2690, 2705, 2830, 2845, 2860,
    ]
  }
}

fn eyrie_presses(level: Level) -> List<Int> {
  match level {
    :pippin => [
      65, 110, 125, 160, 175, 190, 220, 360, 440, 485, 510, 595, 620, 650, 700, 730, 745, 790, 855,
      870, 905, 920, 970, 1023, 1160, 1175, 1190, 1255, 1330, 1400, 1415, 1555, 1570, 1585, 1600,
      1645, 1660, 1705, 1835, 1850, 1865, 1880, 1895, 1910, 1935, 2015, 2030, 2067, 2097, 2280,
      2295, 2315, 2345, 2360, 2375, 2390, 2445, 2535, 2580, 2600, 2615, 2645, 2660, 2691, 2720,
      2735, 2818, 2848,
    ]
    :haymaker => [
      80, 95, 110, 125, 140, 155, 170, 215, 345, 360, 375, 390, 405, 555, 575, 620, 670, 810, 835,
      860, 915, 930, 995, 1010, 1080, 1095, 1140, 1160, 1205, 1220, 1235, 1265, 1280, 1295, 1310,
      1340, 1359, 1420, 1435, 1465, 1510, 1585, 1640, 1655, 1715, 1764, 1804, 1840, 1910, 1925,
      1955, 1970, 1998, 2032, 2067, 2092, 2154, 2275, 2306, 2385, 2460, 2475, 2575, 2690, 2705,
      2725, 2755, 2770, 2820, 2835, 2860, 2875,
    ]
    :contrary => [
      10, 160, 175, 190, 210, 245, 260, 330, 435, 450, 465, 540, 555, 570, 585, 600, 615, 710, 765,
      795, 870, 890, 905, 934, 959, 994, 1145, 1195, 1210, 1270, 1285, 1300, 1315, 1330, 1345, 1370,
      1400, 1445, 1480, 1560, 1605, 1620, 1635, 1650, 1665, 1684, 1724, 1810, 1835, 1850, 1865,
      1885, 1900, 1985, 2030, 2060, 2115, 2130, 2205, 2316, 2331, 2424, 2444, 2665, 2725, 2740,
      2795, 2810, 2825, 2840,
    ]
    :long_carry => [
      15, 30, 75, 90, 105, 120, 150, 255, 300, 315, 330, 345, 405, 460, 475, 500, 535, 565, 605,
      640, 675, 720, 755, 775, 790, 805, 865, 945, 970, 985, 1000, 1015, 1030, 1045, 1100, 1135,
      1150, 1165, 1180, 1197, 1240, 1325, 1375, 1390, 1510, 1525, 1540, 1555, 1570, 1585, 1600,
      1615, 1630, 1717, 1762, 1860, 1890, 1915, 1985, 2005, 2040, 2055, 2080, 2110, 2150, 2180,
      2195, 2230, 2245, 2260, 2275, 2290, 2305, 2340, 2440, 2510, 2535, 2570, 2585, 2600, 2621,
      2668, 2708, 2723, 2773, 2788, 2822,
    ]
    :dry_teeth => [
      0, 20, 35, 50, 75, 95, 110, 145, 225, 240, 290, 360, 375, 390, 405, 420, 435, 450, 485, 520,
      575, 670, 815, 850, 875, 890, 945, 1060, 1080, 1095, 1130, 1160, 1195, 1228, 1245, 1275, 1320,
      1355, 1392, 1565, 1580, 1595, 1610, 1640, 1655, 1670, 1685, 1700, 1840, 1860, 1875, 1985,
      2020, 2060, 2075, 2090, 2120, 2270, 2285, 2330, 2350, 2365, 2380, 2511, 2590, 2635, 2650,
      2665, 2695, 2710, 2759, 2805, 2850,
    ]
  }
}
