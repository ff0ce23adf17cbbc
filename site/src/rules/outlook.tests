import ./helpers { keeps_clear, sample_island }
import ./island

type Tick = Int where 0 <= it <= 2880

test "the forecast is the rain that lands if she never beats again" (
  wind: island.Wind,
  last_beat: Tick,
) {
  var today = Flight(sample_island(wind: wind))
  while today.ticks < last_beat or today.bird.wing > 0 and today.status == :flying {
    is_over_lake = today.island.ground_at(today.place) == :lake
    today.advance(today.ticks < last_beat and (keeps_clear(today) or is_over_lake))
  }

  promised = forecast(today)
  while not today.is_over() { today.advance(false) }
  expect promised.landed == today.weather.landed
}

test "the glide path ends where she would really scrape" {
  var today = Flight(sample_island())
  path = glide_path(today, 500)
  while today.bird.plumes == 3 { today.advance(false) }
  expect path.size == today.ticks
  expect path.last() == Waypoint { place: today.place, height: 0, is_scrape: true }
}
