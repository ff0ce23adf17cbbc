// A proof that she can't reach the eyrie without a strong updraft. The game runs none of this.
//
// Her best try is a downstroke from just under thin air, which throws her to a little below the
// eyrie. A bounce off the ground can add to that, so the ground has to be low before the nest.
import ./bird { Air, Bird }
import ./flight { Flight }
import ./island { Elevation, Island }
import ./levels { Level }
import ./ring { Place }

// The fastest that beats and updrafts can have her climbing, at each tick of a wingbeat.
const top_climbs: List<Int> = [78, 72, 67, 293, 257, 226, 199, 176, 156, 139, 125, 113, 102, 93, 85]

// What a bounce has added to that.
spec fn excess(flier: Bird) -> Int { flier.climb - top_climbs[flier.wing] }

// It loses a seventh of itself in each tick.
spec fn ticks_to_fade(excess: Int) -> Int {
  claim result >= 0
  decreases max(excess, 0)

  if excess <= 0 { 0 } else { 1 + ticks_to_fade(excess * 6 / 7) }
}

// How much higher a climb carries her through thin air.
spec fn coast(climb: Int) -> Int {
  claim result >= 0
  decreases max(climb, 0)

  next = climb + (-36 - climb) / 7
  if next <= 0 { 0 } else { next + coast(next) }
}

proof fn less_fades_sooner(less: Int, more: Int) {
  require less <= more
  claim ticks_to_fade(less) <= ticks_to_fade(more)
  decreases max(less, 0)

  if less > 0 { less_fades_sooner(less * 6 / 7, more * 6 / 7) }
}

proof fn less_coasts_less(less: Int, more: Int) {
  require less <= more
  claim coast(less) <= coast(more)
  decreases max(less, 0)

  if less > 0 {
    less_coasts_less(less + (-36 - less) / 7, more + (-36 - more) / 7)
  }
}

proof fn the_limits(climb: Int) {
  claim ticks_to_fade(233) <= 27 and coast(293) <= 1300
  claim coast(climb) <= 6 * max(climb, 30) - 113
}

// With `left` ticks to go, she has time to sink below the eyrie from wherever she's thrown.
spec fn has_time_to_sink(flier: Bird, left: Int) -> Bool {
  flier.height + 6 * max(flier.climb, -30) <= 7419 + 30 * left
    and ticks_to_fade(excess(flier)) <= max(left - 77, 0)
}

spec fn will_peak_short(flier: Bird) -> Bool {
  excess(flier) <= 0 and flier.height + coast(flier.climb) < 7600
}

// She's too low to use her latest bounce before it fades or dusk comes. She gains at most 144 a
// tick, if the next downstroke is counted a little at a time.
spec fn has_bounced_too_low(flier: Bird, left: Int) -> Bool {
  since_downstroke = (flier.wing + 12) % 15
  reach = flier.height + 6 * max(flier.climb, 30) + 108 * since_downstroke
  reach + 144 * min(ticks_to_fade(excess(flier)), left) <= 7712
}

spec fn will_fall_short(flier: Bird, left: Int) -> Bool {
  excess(flier) <= 233
    and (has_time_to_sink(flier, left)
      or will_peak_short(flier)
      or has_bounced_too_low(flier, left))
}

// The highest that the ground may be, with this many ticks to go.
fn highest_ground(left: Int) -> Int {
  if left >= 104 { island.tallest_crag } else { 4400 - 144 * min(left, 27) }
}

// A tick without a strong updraft can't save her.
proof fn stays_short(flier: Bird, left: Int, wants_beat: Bool, air: Air, ground: Elevation) {
  require 0 <= left < flight.dusk and ground <= highest_ground(left)
  require will_fall_short(flier, left + 1)
  require flier.height < 6000 or (air.draft != :up and not air.has_lift)
  claim will_fall_short(flier.after_tick(wants_beat, air, ground), left)

  later = flier.after_tick(wants_beat, air, ground)
  the_limits(flier.climb)
  the_limits(later.climb)
  less_fades_sooner(excess(later), 233)
  if later.climb <= 293 { less_coasts_less(later.climb, 293) }
  (eased, faded) = (flier.climb + (-36 - flier.climb) / 7, max(excess(flier), 0) * 6 / 7)
  if later.climb <= eased { less_coasts_less(later.climb, eased) }
  if excess(later) <= faded { less_fades_sooner(excess(later), faded) }
}

fn is_low_at(isle: Island, left: Int) -> Bool {
  isle.elevation_at(ring.wrap(isle.nest - left * bird.speed)) <= highest_ground(left)
}

fn is_low_before_nest(isle: Island) -> Bool {
  claim result == every left in 0..104 { is_low_at(isle, left) }

  List.filled_by(104, left => is_low_at(isle, left)).all(is_low => is_low)
}

proof fn ground_is_low(isle: Island, left: Int, place: Place) {
  require is_low_before_nest(isle) and 0 <= left < flight.dusk
  require place == (isle.nest + (flight.dusk - left) * bird.speed) % ring.length
  claim isle.elevation_at(place) <= highest_ground(left)

  prove left >= 104 or is_low_at(isle, left)
}

const are_all_low: Bool = Level.all.all(level => is_low_before_nest(level.island()))

pub proof fn every_island_is_low_before_the_nest() { claim are_all_low }

// For any ticks in which the key is held, she's home only if she has been in thin air and under a
// strong updraft at once. Every cloud is of her own raising, as `Flight` claims.
pub fn no_eyrie_unaided(isle: Island, held_ticks: Set<Int>) -> Bool {
  require is_low_before_nest(isle)
  claim result

  var today = Flight(isle, goal: :eyrie)
  while today.status == :flying {
    // Unaided, she's always too low or too slow to make the eyrie in the time that's left.
    invariant today.status == :grounded or will_fall_short(today.bird, flight.dusk - today.ticks)
    invariant today.status == :grounded or today.ticks <= flight.dusk

    ahead = ring.wrap(today.place + bird.speed)
    if today.bird.height >= 6000 and today.weather.has_strong_updraft_at(ahead) { return true }
    wants_beat = held_ticks.has(today.ticks)
    (left, air, ground) =
      (flight.dusk - today.ticks - 1, today.air_at(ahead), isle.elevation_at(ahead))
    proof ground_is_low(isle, left, ahead)
    proof stays_short(today.bird, left, wants_beat, air, ground)
    today.advance(wants_beat)
  }

  today.status != :home
}
