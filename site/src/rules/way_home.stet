// Her way up to the eyrie, as it will be at dusk if she lifts no more water. It may be raised three
// circuits early, so the page shows it coming.
import ./bird
import ./cloud { Cloud }
import ./flight { Flight }
import ./ring { Place }
import ./weather { Weather }

// Whether she'll have been under a strong updraft in the approach, and the clouds that will have
// one at dusk.
pub data WayHome { is_due: Bool, updrafts: List<Cloud> }

// Whether she'd be under a strong updraft in the rest of the approach, if she flew on from here.
spec fn will_meet_updraft(weather: Weather, ticks: Int, place: Place) -> Bool {
  decreases flight.dusk - ticks

  if ticks >= flight.dusk { return false }
  ahead = ring.wrap(place + bird.speed)
  if ticks + 1 >= flight.approach_tick and weather.has_strong_updraft_at(ahead) { return true }
  weather.after_tick() returns _ and will_meet_updraft(weather.after_tick(), ticks + 1, ahead)
}

spec fn at_dusk(weather: Weather, ticks: Int) -> Weather {
  decreases flight.dusk - ticks

  if ticks >= flight.dusk { return weather }
  if weather.after_tick() returns _ { at_dusk(weather.after_tick(), ticks + 1) } else { weather }
}

pub fn WayHome.of(today: Flight) -> WayHome {
  spec is_flying = today.status == :flying
  claim result.is_due
    == (today.has_met_updraft
      or (is_flying and will_meet_updraft(today.weather, today.ticks, today.place)))
  claim if today.ticks < flight.dusk {
    result.updrafts == at_dusk(today.weather, today.ticks).strong_updrafts()
  }

  // From dusk on, it's what really happened.
  claim if today.ticks >= flight.dusk {
    result.is_due == today.has_met_updraft and result.updrafts == today.dusk_updrafts
  }

  if today.ticks >= flight.dusk {
    return WayHome { is_due: today.has_met_updraft, updrafts: today.dusk_updrafts }
  }

  var weather = today.weather, place = today.place, will_meet = false
  for ticks in today.ticks..flight.dusk {
    invariant at_dusk(weather, ticks) == at_dusk(today.weather, today.ticks)
    invariant (will_meet or will_meet_updraft(weather, ticks, place))
      == will_meet_updraft(today.weather, today.ticks, today.place)

    place = ring.wrap(place + bird.speed)
    if ticks + 1 >= flight.approach_tick and weather.has_strong_updraft_at(place) {
      will_meet = true
    }

    weather.advance()
  }

  is_due = today.has_met_updraft or (will_meet and today.status == :flying)
  WayHome { is_due, updrafts: weather.strong_updrafts() }
}

// This is here to be proved. It stays as it was through any tick in which she neither lifts water
// nor is grounded, so the page can keep it until then, and otherwise it comes true at dusk.
pub fn the_way_home_holds(today: Flight, wants_beat: Bool) -> Bool {
  claim result

  var later = today
  later.advance(wants_beat)
  has_lifted = later.fresh_beat() is some(beat) and beat.water > 0
  has_fallen = today.status == :flying and later.status == :grounded
  (before, after) = (WayHome.of(today), WayHome.of(later))
  has_lifted
    or (after.updrafts == before.updrafts and (has_fallen or after.is_due == before.is_due))
}
