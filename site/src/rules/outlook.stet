// What will happen if she doesn't beat again. The page shows it, so that the player can plan.
import ./flight { Flight }
import ./ring { Place }
import ./weather { Weather }

// What the weather comes to by the end of the day, if it's left to itself from this tick on.
spec fn left_alone(weather: Weather, ticks: Int) -> Weather {
  decreases (max(flight.dusk - ticks, 0), weather.most_stormy_ticks())

  if ticks >= flight.dusk and not weather.has_storm() { return weather }
  if weather.after_tick() returns _ { left_alone(weather.after_tick(), ticks + 1) } else { weather }
}

// The weather at the end of the day, once the clouds that are already in the sky have run their
// course.
pub fn forecast(today: Flight) -> Weather {
  claim terminates
  claim result == left_alone(today.weather, today.ticks)
  claim if today.is_over() { result == today.weather }

  var weather = today.weather, ticks = today.ticks
  while ticks < flight.dusk or weather.has_storm() {
    decreases (max(flight.dusk - ticks, 0), weather.most_stormy_ticks())
    invariant left_alone(weather, ticks) == left_alone(today.weather, today.ticks)

    weather.advance()
    ticks += 1
  }

  weather
}

// This is here to be proved. A tick in which she lifts no water leaves the forecast as it was, so
// the page can keep it until then, and if she lifts no more it's how the day ends.
pub fn the_forecast_holds(today: Flight, wants_beat: Bool) -> Bool {
  claim result

  var later = today
  later.advance(wants_beat)
  has_lifted = later.fresh_beat() is some(beat) and beat.water > 0
  has_lifted or forecast(later) == forecast(today)
}

// The day as it will be when it's over. Once she's down, nothing that the player does changes that.
pub fn at_harvest(today: Flight) -> Flight {
  require today.status != :flying
  claim result.is_over() and result.status == today.status and result.island == today.island
  claim result.weather == forecast(today)

  var later = today
  while not later.is_over() {
    // The evening changes only the weather.
    invariant later.status == today.status and later.island == today.island
    invariant left_alone(later.weather, later.ticks) == left_alone(today.weather, today.ticks)

    later.advance(false)
  }

  later
}

pub data Waypoint { place: Place, height: Int, is_scrape: Bool }

// Where a glide would take her in each coming tick, up to the first scrape or the end of her
// flight. The whole day is run ahead, since a cloud may drift over her or break in that time.
pub fn glide_path(today: Flight, ticks: Int) -> List<Waypoint> {
  var later = today, path = List<Waypoint>()
  while path.size < ticks and later.status == :flying and later.bird.plumes == today.bird.plumes {
    later.advance(false)
    is_scrape = later.bird.plumes < today.bird.plumes
    path.push(Waypoint { place: later.place, height: later.bird.height, is_scrape })
  }

  path
}
