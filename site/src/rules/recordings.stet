// A perfect flight for each island, which the page can play back. They were found by a search, and
// the tests fly them, so every island is known to be winnable.
import ./flight { Flight }
import ./levels { Level }

// Whether the recorded player is holding the key in the coming tick.
pub fn wants_beat(level: Level, today: Flight) -> Bool { presses(level).has(today.ticks) }

// The ticks in which each wingbeat begins.
fn presses(level: Level) -> List<Int> {
  match level {
    :pippin => [
      120, 135, 150, 165, 305, 410, 425, 440, 455, 470, 485, 685, 700, 715, 760, 775, 790, 805, 885,
      905, 920, 935, 1095, 1110, 1125, 1175, 1200, 1215, 1230, 1250, 1425, 1440, 1475, 1495, 1560,
      1575, 1590, 1605, 1680, 1785, 1805, 1820, 1925, 2125, 2140, 2155, 2170, 2265, 2280, 2295,
      2310, 2325, 2700, 2805, 2830, 2845, 2860,
    ]
    :haymaker => [
      100, 115, 130, 145, 235, 250, 305, 320, 335, 350, 570, 680, 695, 710, 835, 850, 865, 895, 930,
      945, 960, 1065, 1080, 1270, 1285, 1300, 1315, 1555, 1570, 1585, 1675, 1720, 1775, 1825, 1875,
      1890, 1905, 2110, 2125, 2140, 2155, 2365, 2380, 2415, 2465, 2515, 2590, 2605, 2620, 2740,
      2860,
    ]
    :contrary => [
      180, 195, 210, 225, 275, 290, 465, 545, 570, 585, 600, 615, 695, 715, 855, 875, 915, 930, 945,
      980, 995, 1010, 1160, 1175, 1275, 1290, 1335, 1400, 1415, 1430, 1570, 1585, 1610, 1660, 1680,
      1695, 1710, 1725, 1895, 1970, 1985, 2140, 2280, 2340, 2355, 2420, 2515, 2600, 2760, 2775,
    ]
    :long_carry => [
      70, 85, 100, 115, 130, 145, 420, 435, 450, 485, 500, 670, 685, 700, 715, 790, 805, 820, 835,
      850, 865, 1140, 1155, 1170, 1205, 1220, 1250, 1280, 1415, 1435, 1515, 1540, 1555, 1570, 1585,
      1860, 1875, 1890, 1925, 1940, 2090, 2115, 2130, 2145, 2275, 2290, 2305, 2510, 2560, 2595,
      2615, 2630, 2645, 2660, 2810, 2825, 2855,
    ]
    :dry_teeth => [
      95, 110, 125, 140, 155, 380, 395, 410, 425, 535, 550, 625, 640, 655, 815, 830, 845, 860, 875,
      950, 1095, 1120, 1135, 1205, 1220, 1235, 1250, 1265, 1360, 1375, 1575, 1605, 1625, 1640, 1655,
      1670, 1685, 1835, 1880, 1895, 1910, 1925, 1975, 1990, 2110, 2125, 2175, 2190, 2390, 2405,
      2580, 2660, 2685, 2700, 2715, 2845, 2860,
    ]
  }
}
