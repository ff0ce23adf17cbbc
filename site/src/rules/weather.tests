import ./helpers { sample_island }

const low = 1000
const high = 5000

fn after(ticks: Int, take weather: Weather) -> Weather {
  for _ in 0..ticks { weather.advance() }
  weather
}

// Three low beats in the same place make a storm of 12 units.
fn with_storm_at(place: Place, wind: Wind) -> Weather {
  var weather = Weather.at_dawn(sample_island(wind: wind))
  for _ in 0..3 { _ = weather.beat(place, low) }
  weather
}

test "a beat over dry ground makes no cloud" {
  var weather = Weather.at_dawn(sample_island())
  for place in [2000, 9999, 20000, 32000] { expect weather.beat(place, low) == 0 }
  expect weather.clouds.is_empty()
}

test "a beat in the mist lifts four units, and one above it lifts two" {
  var weather = Weather.at_dawn(sample_island())
  expect weather.beat(10500, 3000) == 4 and weather.beat(12000, 3001) == 2
  expect weather.mist[10..13] == [10, 14, 12]
  expect weather.clouds.map(cloud => (cloud.place, cloud.water)) == [(11000, 6)]
}

test "a run of beats along a lake grows one cloud" {
  var weather = Weather.at_dawn(sample_island())
  for place in 10500..=18000 by 1500 { _ = weather.beat(place, high) }
  expect weather.clouds.map(cloud => cloud.water) == [12]
}

test "a marsh soon has too little mist left to make a cloud" {
  var weather = Weather.at_dawn(sample_island())
  expect [high, high, high].map(height => weather.beat(50000, height)) == [2, 2, 0]
  expect [low, low].map(height => weather.beat(51000, height)) == [4, 0]
}

test "a fair cloud never rains" {
  var weather = Weather.at_dawn(sample_island())
  _ = weather.beat(15000, low)
  later = after(5000, weather)
  expect later.clouds.map(cloud => cloud.water) == [4] and later.landed.sum() == 0
}

test "in still air a storm brews for 18 seconds, and then drops a unit a second" {
  storm = with_storm_at(15500, 0)
  expect [540, 541, 570, 571, 871].map(ticks => after(ticks, storm).landed[15]) == [0, 1, 1, 2, 12]
  expect after(871, storm).clouds.is_empty()
}

test "the wind carries a storm, so its rain is spread over the ground downwind" {
  // It drifts 10 a tick for 540 ticks, so the first drop lands at 20,900. The next five are 300
  // apart. By then it's lighter and faster, and the last six are 330 apart.
  landed = after(900, with_storm_at(15500, 12)).landed
  expect landed[19..26] == [0, 1, 3, 3, 3, 2, 0]
}

test "the air under a cloud is still, then rises, and sinks once it rains" {
  storm = with_storm_at(15000, 0)
  drafts = [89, 90, 539, 540].map(ticks => after(ticks, storm).draft_at(17160))
  expect drafts == [:still, :up, :up, :down]
  expect after(540, storm).draft_at(17161) == :still
}

test "two fair clouds that drift together can make a storm" {
  var weather = Weather.at_dawn(sample_island(wind: 36))
  for (place, height) in [(16000, low), (16000, low), (10500, high)] {
    _ = weather.beat(place, height)
  }

  expect weather.clouds.size == 2 and not weather.has_storm()
  later = after(900, weather)
  expect later.clouds.map(cloud => cloud.water) == [10] and later.has_storm()
}

test "a light cloud that catches up with a heavy one merges where they balance, in either order" {
  (heavy, light) =
    (Cloud { id: 0, place: 20000, water: 12 }, Cloud { id: 1, place: 16315, water: 4 })
  dawn = Weather.at_dawn(sample_island(wind: 12))
  weather = Weather { ..dawn, clouds: each([heavy, light], [light, heavy]), total: dawn.total + 16 }
  expect after(4, weather).clouds.map(cloud => cloud.place).sorted() == [16359, 20040]
  expect after(5, weather).clouds.map(cloud => (cloud.water, cloud.place)) == [(16, 19130)]
}

test "clouds that drift together are as old as the older was, so its updraft isn't lost" {
  (heavy_age, light_age) = each((0, 200), (200, 0))
  heavy = Cloud { id: 0, place: 20000, water: 6, age: heavy_age }
  light = Cloud { id: 1, place: 16950, water: 2, age: light_age }
  dawn = Weather.at_dawn(sample_island(wind: 36))
  weather = Weather { ..dawn, clouds: each([heavy, light], [light, heavy]), total: dawn.total + 8 }
  expect after(4, weather).clouds.map(cloud => cloud.place).sorted() == [17090, 20132]
  merged = after(5, weather)
  expect merged.clouds.map(cloud => (cloud.water, cloud.place, cloud.age)) == [(8, 19405, 205)]
  expect merged.has_strong_updraft_at(19405)
}
