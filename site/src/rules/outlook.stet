// What will happen if she doesn't beat again. The page shows it, so that the player can plan.
import ./bird
import ./flight { Flight }
import ./ring { Place }
import ./weather { Weather }

// The weather at the end of the day, once the clouds that are already in the sky have run their
// course.
pub fn forecast(today: Flight) -> Weather {
  claim terminates

  var weather = today.weather, ticks = today.ticks
  while ticks < flight.dusk or weather.has_storm() {
    decreases (max(flight.dusk - ticks, 0), weather.most_stormy_ticks())

    weather.advance()
    ticks += 1
  }

  weather
}

pub data Waypoint { place: Place, height: Int, is_scrape: Bool }

// Where a glide would take her in each coming tick, up to the first scrape or the end of her
// flight. It takes the clouds to stay where they are, which is nearly true for a few seconds.
pub fn glide_path(today: Flight, ticks: Int) -> List<Waypoint> {
  var glider = today.bird, place = today.place, path = List<Waypoint>()
  for _ in 0..min(ticks, flight.dusk - today.ticks) {
    place = ring.wrap(place + bird.speed)
    plumes = glider.plumes
    glider.fly(false, today.weather.draft_at(place), today.island.elevation_at(place))
    path.push(Waypoint { place, height: glider.height, is_scrape: glider.plumes < plumes })
    if glider.plumes < plumes { break }
  }

  path
}
