import ./island { Island, Wind, crag, hay, lake, marsh, meadow, orchard }

// The crag is on strips 0 to 3, the lake on 10 to 19, the orchard on 20 to 29, the hay on 30 to 34
// and the marsh on 50 to 53.
pub fn sample_island(wind: Wind = 12) -> Island {
  Island(wind, [
    crag(4, 4000), meadow(6), lake(10), orchard(10, "Pears", 20), hay(5, "Long Hay"), meadow(15),
    marsh(4), meadow(18),
  ])
}
