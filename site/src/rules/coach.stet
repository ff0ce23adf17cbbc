// Picks the one thing that a new player most needs to hear at this moment.
import ./bird
import ./flight { Flight }
import ./outlook
import ./ring
import ./weather

pub table Hint | words: Str {
  spent        | "She's spent. Let her glide to get her strength back."
  too_low      | "Hold to beat her wings and climb!"
  downdraft    | "Rain drags her down, and she can't rest in it."
  over_mist    | "Beat now! A cloud of 10 or more becomes a storm."
  brewing      | "A storm is brewing. The drops show where it will rain."
  mist_ahead   | "Mist ahead. Glide down into it, where a beat lifts twice as much."
  updraft      | "An updraft. Glide, and she'll rise and rest for free."
}

const scrape_warning_ticks = 50
const mist_warning_strips = 8

pub fn hint(today: Flight) -> Hint? {
  draft = today.weather.draft_at(today.place)
  has_new_storm = today.weather.clouds.any(cloud => 0 < cloud.storm_age < 100)
  if today.bird.strength < bird.beat_cost { return :spent }
  if is_damp_within(today, 0) and not has_new_storm { return :over_mist }
  if outlook.glide_path(today, scrape_warning_ticks).any(it => it.is_scrape) { return :too_low }
  if has_new_storm { return :brewing }
  if draft == :down { return :downdraft }
  if draft == :up { return :updraft }
  if is_damp_within(today, mist_warning_strips) { :mist_ahead } else { none }
}

// Whether there's enough mist to lift under her, or in the next few strips.
fn is_damp_within(today: Flight, strips: Int) -> Bool {
  for ahead in 0..=strips {
    place = ring.wrap(today.place + ahead * ring.strip_length)
    if today.weather.mist[ring.strip_at(place)] >= weather.enough_mist { return true }
  }

  false
}
