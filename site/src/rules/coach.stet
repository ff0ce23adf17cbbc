// Picks the one thing that a new player most needs to hear at this moment.
import ./bird
import ./flight { Flight }
import ./levels { Level }
import ./outlook
import ./ring
import ./way_home { WayHome }
import ./weather

pub table Hint | words: Str {
  spent        | "She's spent. Let her glide to get her strength back."
  too_low      | "Hold to beat her wings and climb!"
  downdraft    | "Rain drags her down, and she can't rest in it."
  over_mist    | "Beat now! A cloud of 10 or more becomes a storm."
  brewing      | "A storm is brewing. The drops show where it will rain."
  mist_ahead   | "Mist ahead. Glide down into it, where a beat lifts twice as much."
  updraft      | "An updraft. Glide, and she'll rise and rest for free."
  thin_air     | "Thin air. A beat lifts her here only under a cloud of 8 or more."
  no_way_home  | "No way home yet. She needs a cloud of 8 or more in the approach."
  approach     | "Climb into the approach, and beat hard in the strong updraft."
}

const scrape_warning_ticks = 50
const mist_warning_strips = 8
const wasted_beat_ticks = 45

// Flying is taught on the first island. The eyrie may be tried first on any, so its hints are on
// all.
pub fn hint_on(level: Level, today: Flight, way_home: WayHome?) -> Hint? {
  usual = if level == :pippin { hint(today) } else { none }
  way = way_home else return usual
  if has_wasted_a_beat(today) { return :thin_air }
  is_nearing_nest = today.distance % ring.length >= ring.length * 3 / 4
  if usual is some(:spent | :too_low) or not is_nearing_nest { return usual }
  if not way.is_due { return :no_way_home }
  has_left_updraft = today.has_met_updraft and not today.weather.has_strong_updraft_at(today.place)
  if today.circuit() == flight.circuits and not has_left_updraft { :approach } else { usual }
}

// Her latest beat lifted neither her nor any water, and she's still where another wouldn't lift
// her.
fn has_wasted_a_beat(today: Flight) -> Bool {
  beat = today.beats.last() else return false
  is_fresh = today.ticks - beat.tick <= wasted_beat_ticks
  is_fresh and beat.is_feeble and beat.water == 0 and not today.air_at(today.place).has_lift
}

fn hint(today: Flight) -> Hint? {
  draft = today.air_at(today.place).draft
  has_new_storm = today.weather.clouds.any(cloud => 0 < cloud.storm_age < 100)
  if today.bird.strength < bird.beat_cost { return :spent }
  if is_damp_within(today, 0) and not has_new_storm { return :over_mist }
  if outlook.glide_path(today, scrape_warning_ticks).any(it => it.is_scrape) { return :too_low }
  if has_new_storm { return :brewing }
  if draft == :down { return :downdraft }
  if draft == :up { return :updraft }
  if is_damp_within(today, mist_warning_strips) { :mist_ahead } else { none }
}

// Whether there's enough mist to lift under her, or in the next few strips.
fn is_damp_within(today: Flight, strips: Int) -> Bool {
  for ahead in 0..=strips {
    place = ring.wrap(today.place + ahead * ring.strip_length)
    if today.weather.mist[ring.strip_at(place)] >= weather.enough_mist { return true }
  }

  false
}
