// What will happen if she doesn't beat again. The page shows it, so that the player can plan.
import ./bird
import ./flight { Flight }
import ./harvest { Harvest }
import ./ring { Place }

// The harvest that the clouds already in the sky will bring.
pub fn forecast(today: Flight) -> Harvest {
  var weather = today.weather, ticks = today.ticks
  while ticks < flight.dusk or weather.has_storm() {
    weather.advance()
    ticks += 1
  }

  Harvest(today.island, weather)
}

pub data Waypoint { place: Place, height: Int, is_scrape: Bool }

// Where a glide would take her in each coming tick, up to the first scrape or the end of her
// flight. It takes the clouds to stay where they are, which is nearly true for a few seconds.
pub fn glide_path(today: Flight, ticks: Int) -> List<Waypoint> {
  var glider = today.bird, place = today.place, path = List<Waypoint>()
  for _ in 0..min(ticks, flight.dusk - today.ticks) {
    place = ring.wrap(place + bird.speed)
    plumes = glider.plumes
    glider.fly(false, today.weather.draft_at(place), today.island.elevation_at(place))
    path.push(Waypoint { place, height: glider.height, is_scrape: glider.plumes < plumes })
    if glider.plumes < plumes { break }
  }

  path
}
