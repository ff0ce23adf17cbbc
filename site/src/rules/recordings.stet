// A perfect flight for each island, which the page can play back. They were found by a search, and
// the tests fly them, so every island is known to be winnable.
import ./flight { Flight }
import ./levels { Level }

// Whether the recorded player is holding the key in the coming tick.
pub fn wants_beat(level: Level, today: Flight) -> Bool { presses(level).has(today.ticks) }

// The ticks in which each wingbeat begins.
fn presses(level: Level) -> List<Int> {
  match level {
    :pippin => [
      100, 120, 135, 150, 165, 300, 410, 425, 440, 455, 470, 485, 685, 700, 715, 870, 885, 915, 930,
      975, 1005, 1020, 1035, 1135, 1150, 1205, 1235, 1250, 1320, 1345, 1360, 1375, 1390, 1595, 1645,
      1695, 1725, 1740, 1845, 1890, 2020, 2070, 2115, 2130, 2145, 2280, 2330, 2380, 2455, 2470,
      2610, 2660, 2830, 2845, 2860,
    ]
    :haymaker => [
      85, 100, 115, 130, 145, 270, 285, 305, 320, 335, 365, 400, 535, 560, 575, 835, 850, 865, 930,
      960, 975, 990, 1005, 1060, 1075, 1090, 1415, 1430, 1575, 1630, 1650, 1665, 1715, 1765, 1815,
      1875, 1890, 1905, 2130, 2145, 2355, 2470, 2520, 2595, 2610, 2625, 2725, 2740, 2755,
    ]
    :contrary => [
      130, 180, 195, 210, 225, 265, 285, 465, 540, 580, 595, 615, 685, 700, 715, 855, 870, 910, 930,
      945, 980, 995, 1010, 1160, 1175, 1270, 1290, 1335, 1390, 1405, 1420, 1565, 1585, 1605, 1655,
      1680, 1695, 1710, 1725, 1985, 2025, 2040, 2055, 2345, 2420, 2435, 2450, 2795, 2815, 2830,
      2845, 2860,
    ]
    :long_carry => [
      70, 85, 100, 115, 130, 145, 420, 435, 450, 480, 495, 670, 685, 700, 715, 790, 805, 820, 835,
      850, 865, 1140, 1155, 1170, 1205, 1220, 1390, 1405, 1420, 1435, 1525, 1540, 1555, 1570, 1585,
      1860, 1875, 1890, 1925, 1940, 1955, 2125, 2140, 2155, 2275, 2290, 2305, 2510, 2545, 2560,
      2575, 2620, 2635, 2650, 2825, 2840, 2855,
    ]
    :dry_teeth => [
      95, 110, 125, 140, 155, 240, 380, 395, 410, 425, 525, 540, 625, 640, 655, 860, 875, 890, 905,
      930, 945, 960, 1095, 1115, 1130, 1145, 1215, 1240, 1255, 1270, 1360, 1375, 1630, 1645, 1660,
      1675, 1875, 1895, 1910, 1930, 1945, 1960, 1975, 1990, 2140, 2355, 2370, 2385, 2400, 2610,
      2645, 2660, 2675, 2690, 2705, 2830, 2845, 2860,
    ]
  }
}
