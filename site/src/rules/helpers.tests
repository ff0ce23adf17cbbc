import random
import ./eyrie { Goal }
import ./flight { Flight }
import ./island { Island, Stretch, Wind, crag, hay, lake, marsh, meadow, orchard, village }

// The crag is on strips 0 to 3, the lake on 10 to 19, the orchard on 20 to 29, the hay on 30 to 34
// and the marsh on 50 to 53.
pub fn sample_island(wind: Wind = 12) -> Island {
  Island(wind, [
    crag(4, 4000), meadow(6), lake(10), orchard(10, "Pears", 20), hay(5, "Long Hay"), meadow(15),
    marsh(4), meadow(18),
  ])
}

// Unlike the five real islands, these may have the nest on a lake, or a field that ends the ring.
pub fn random_stretches(seed: u16) -> List<Stretch> {
  var rng = random.new(seed), stretches = List<Stretch>(), strips_left = 72
  while strips_left > 0 {
    width = min(1 + rng.below(20), strips_left)
    strips_left -= width
    stretches.push(match rng.below(7) {
      0 => crag(width, rng.below(7001))
      1 => meadow(width)
      2 => village(width)
      3 => marsh(width)
      4 => lake(width)
      5 => orchard(width, "Orchard {strips_left}", 1 + rng.below(99))
      else => hay(width, "Hay {strips_left}")
    })
  }

  stretches
}

pub fn flown(island: Island, wants_beat: fn(Flight) -> Bool, goal: Goal = :nest) -> Flight {
  var flight = Flight(island, goal: goal)
  while not flight.is_over() { flight.advance(wants_beat(flight)) }
  flight
}

// Stays low over the valleys, and climbs in time for the nest.
pub fn keeps_clear(flight: Flight) -> Bool {
  is_near_nest = flight.place > 62000 or flight.place < 2000
  flight.bird.height < if is_near_nest { 5000 } else { 1800 }
}

// She beats over the lake until this tick, and comes around to the cloud that she made.
pub fn back_under_her_cloud(last_beat: Int, wind: Wind = 0) -> Flight {
  var flight = Flight(sample_island(wind: wind))

  // She stays high until she's nearly at the lake again, and then glides.
  while flight.ticks < 795 {
    is_climbing_back = flight.ticks > 230 and flight.bird.height < 8500
    flight.advance(95 <= flight.ticks < last_beat or is_climbing_back)
  }

  while flight.status == :flying and flight.weather.draft_at(flight.place) == :still {
    flight.advance(false)
  }

  flight
}

// These leave out the one last beat, at 2848, that would take her up to Pippin Isle's eyrie.
pub const beats_short_of_the_eyrie: List<Int> = [
  65, 110, 125, 160, 175, 190, 220, 360, 440, 485, 510, 595, 620, 650, 700, 730, 745, 790, 855, 870,
  905, 920, 970, 1023, 1160, 1175, 1190, 1255, 1330, 1400, 1415, 1555, 1570, 1585, 1600, 1645, 1660,
  1705, 1835, 1850, 1865, 1880, 1895, 1910, 1935, 2015, 2030, 2067, 2097, 2280, 2295, 2315, 2345,
  2360, 2375, 2390, 2445, 2535, 2580, 2600, 2615, 2645, 2660, 2691, 2720, 2735, 2818,
]
