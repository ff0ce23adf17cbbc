// Picks the one thing that a new player most needs to hear at this moment.
import ./bird
import ./flight { Flight }
import ./levels { Level }
import ./outlook
import ./ring
import ./way_home { WayHome }
import ./weather

type Topic = flying | eyrie

// Of the hints that apply, the one that's highest in this table is shown.
pub table Hint | topic: Topic | words: Str {
  thin_air     | :eyrie       | "Thin air. A beat lifts her here only under a cloud of 8 or more."
  spent        | :flying      | "She's spent. Let her glide to get her strength back."
  too_low      | :flying      | "Hold to beat her wings and climb!"
  no_way_home  | :eyrie       | "No way home yet. She needs a cloud of 8 or more in the approach."
  approach     | :eyrie       | "Climb into the approach, and beat hard in the strong updraft."
  over_mist    | :flying      | "Beat now! A cloud of 10 or more becomes a storm."
  brewing      | :flying      | "A storm is brewing. The drops show where it will rain."
  downdraft    | :flying      | "Rain drags her down, and she can't rest in it."
  updraft      | :flying      | "An updraft. Glide, and she'll rise and rest for free."
  mist_ahead   | :flying      | "Mist ahead. Glide down into it, where a beat lifts twice as much."
}

const scrape_warning_ticks = 50
const mist_warning_strips = 8
const wasted_beat_ticks = 45

// Flying is taught on the first island. The eyrie may be tried first on any, so its hints are on
// all.
pub fn hint_on(level: Level, today: Flight, way_home: WayHome?) -> Hint? {
  Hint.all.first_where(hint => {
    is_taught = if hint.topic == :flying { level == :pippin } else { way_home is not none }
    is_taught and hint.applies(today, way_home)
  })
}

fn Hint.applies(self, today: Flight, way_home: WayHome?) -> Bool {
  is_updraft_due = way_home is some(way) and way.is_due
  match self {
    :thin_air => has_wasted_a_beat(today)
    :spent => today.bird.strength < bird.beat_cost
    // Where she can raise a storm, that's the better reason to give for beating.
    :too_low => not can_raise_a_storm(today) and is_about_to_scrape(today)
    :no_way_home => is_nearing_nest(today) and not is_updraft_due
    :approach => is_nearing_nest(today)
      and is_updraft_due
      and today.circuit() == flight.circuits
      and not has_left_updraft(today)
    :over_mist => can_raise_a_storm(today)
    :brewing => has_new_storm(today)
    :downdraft => today.air_at(today.place).draft == :down
    :updraft => today.air_at(today.place).draft == :up
    :mist_ahead => is_damp_within(today, mist_warning_strips)
  }
}

// Her latest beat lifted neither her nor any water, and she's still where another wouldn't lift
// her.
fn has_wasted_a_beat(today: Flight) -> Bool {
  beat = today.beats.last() else return false
  is_fresh = today.ticks - beat.tick <= wasted_beat_ticks
  is_fresh and beat.is_feeble and beat.water == 0 and not today.air_at(today.place).has_lift
}

fn is_about_to_scrape(today: Flight) -> Bool {
  outlook.glide_path(today, scrape_warning_ticks).any(it => it.is_scrape)
}

// She's in the last quarter of a circuit.
fn is_nearing_nest(today: Flight) -> Bool { today.distance % ring.length >= ring.length * 3 / 4 }

fn has_left_updraft(today: Flight) -> Bool {
  today.has_met_updraft and not today.weather.has_strong_updraft_at(today.place)
}

fn has_new_storm(today: Flight) -> Bool {
  today.weather.clouds.any(cloud => 0 < cloud.storm_age < 100)
}

// She's over mist, and hasn't only just raised one.
fn can_raise_a_storm(today: Flight) -> Bool {
  is_damp_within(today, 0) and not has_new_storm(today)
}

// Whether there's enough mist to lift under her, or in the next few strips.
fn is_damp_within(today: Flight, strips: Int) -> Bool {
  for ahead in 0..=strips {
    place = ring.wrap(today.place + ahead * ring.strip_length)
    if today.weather.mist[ring.strip_at(place)] >= weather.enough_mist { return true }
  }

  false
}
