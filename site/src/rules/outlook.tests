import random
import ./cloud { Draft }
import ./bird
import ./eyrie { Goal }
import ./helpers { back_under_her_cloud, keeps_clear, random_stretches, sample_island }
import ./island
import ./levels { Level }
import ./recordings

type Tick = Int where 0 <= it <= 2880

test "the forecast is the rain that lands if she never beats again" (
  wind: island.Wind,
  last_beat: Tick,
) {
  var today = Flight(sample_island(wind: wind))
  while today.ticks < last_beat or today.bird.wing > 0 and today.status == :flying {
    is_over_lake = today.island.ground_at(today.place) == :lake
    today.advance(today.ticks < last_beat and (keeps_clear(today) or is_over_lake))
  }

  promised = forecast(today)
  while not today.is_over() { today.advance(false) }
  expect promised.landed == today.weather.landed
}

test "the glide path ends where she would really scrape" {
  var today = Flight(sample_island())
  path = glide_path(today, 500)
  while today.bird.plumes == 3 { today.advance(false) }
  expect path.size == today.ticks
  expect path.last() == Waypoint { place: today.place, height: 0, is_scrape: true }
}

test "with no wind, the glide path follows her through a cloud's draft" {
  (last_beat, draft) = each((150, Draft.down), (125, Draft.up))
  var today = back_under_her_cloud(last_beat)
  expect today.weather.draft_at(today.place) == draft
  path = glide_path(today, 20)
  expect path.size == 20
  for waypoint in path {
    today.advance(false)
    expect waypoint == Waypoint { place: today.place, height: today.bird.height, is_scrape: false }
  }
}

test "in thin air the glide path sinks under a small cloud, and rises under a strong one" {
  paths = [6, 8].map(water => glide_path(flight.over_the_lake(bird.level_at(7000), water), 3))
  expect paths.map(path => path.map(waypoint => waypoint.height))
    == [[6995, 6986, 6974], [7004, 7011, 7021]]
}

test "the glide path goes no further than the nest at dusk" {
  var today = Flight(sample_island())
  while today.ticks < 2875 { today.advance(keeps_clear(today)) }
  expect glide_path(today, 50).map(waypoint => waypoint.place) == [1600, 1700, 1800, 1900, 2000]
}

test "the glide path warns of a scrape that only comes of how the clouds are about to change" {
  var today = Flight(Level.haymaker.island())
  while today.ticks < 879 { today.advance(recordings.wants_beat(:haymaker, today)) }
  path = glide_path(today, 66)
  for _ in 0..66 { today.advance(false) }
  expect today.bird.plumes == 2
  expect path.any(waypoint => waypoint.is_scrape)
}

// The player glides for two seconds at a time, letting go at any point of a wingbeat.
test "on any island, letting go takes her along the glide path, and no plume is lost unwarned" (
  wind: island.Wind,
  seed: u16,
) {
  var rng = random.new(seed)
  var today = Flight(island.Island(wind, random_stretches(seed)), goal: each(Goal.all))
  while today.status == :flying {
    (path, plumes) = (glide_path(today, 60), today.bird.plumes)
    var flown = List<Waypoint>()
    while flown.size < 60 and today.status == :flying and today.bird.plumes == plumes {
      today.advance(false)
      is_scrape = today.bird.plumes < plumes
      flown.push(Waypoint { place: today.place, height: today.bird.height, is_scrape })
    }

    expect path == flown
    for _ in 0..20 + rng.below(40) { today.advance(true) }
  }
}
