// A proof that she can't reach the eyrie without a strong updraft. The game runs none of this.
//
// Her best try is a downstroke from just under thin air, which throws her to a little below the
// eyrie. A bounce off the ground can add to that, so the ground has to be low before the nest.
//
// After retuning her, change the first group of figures to match, and run `stet prove`. All the
// rest are worked out from those, and unaided.tests lists what they come to. If the proof then
// fails, she may really be able to reach the eyrie unaided.
import ./bird { Air, Bird }
import ./flight { Flight }
import ./island { Elevation, Island }
import ./levels { Level }
import ./ring { Place }

// These restate bird.stet and eyrie.stet. They aren't imported, so that a slip there fails the
// proof and doesn't move it along too.
const eyrie_height = 7600
const thin_air = 6000
const glide_sink = 36
const updraft_climb = 30
const easing = 7  // In a tick, her climb goes a seventh of the way to a glide's.
const downstroke_lift = 230
const bounce = 300
const beat_ticks = 15
const downstroke_tick = 3
const highest_nest = 4400  // That's on The Long Carry and Dry Teeth, in levels.stet.

const just_short = eyrie_height - 1

// A climb that loses a seventh in each tick carries her six times as far as itself, in all.
const carry = easing - 1

// Easing rounds toward no change, so her climb can stall this far from a glide's.
const rounding = easing - 1

// The fastest that beats and updrafts can have her climbing, at each tick of a wingbeat.
const top_climbs: List<Int> = climbs_of_endless_beating()
const top_climb = top_climbs[downstroke_tick]

// She beats in an updraft, with every rounding in her favor, until one beat is like the last.
fn climbs_of_endless_beating() -> List<Int> {
  var climb = updraft_climb, last_beat = List<Int>()
  loop {
    var climbs = List<Int>()
    for wing in 0..beat_ticks {
      climb = updraft_climb + ((climb - updraft_climb) * carry + rounding).ceil_div(easing)
      if wing == downstroke_tick { climb += downstroke_lift }
      climbs.push(climb)
    }

    if climbs == last_beat { return climbs }
    last_beat = climbs
  }
}

// What a bounce has added to her top climb.
spec fn excess(flier: Bird) -> Int { flier.climb - top_climbs[flier.wing] }

// It adds most just before a downstroke, when her top climb is least.
const most_excess = bounce - top_climbs[downstroke_tick - 1]

// It loses a seventh of itself in each tick.
spec fn ticks_to_fade(excess: Int) -> Int {
  claim result >= 0
  decreases max(excess, 0)

  if excess <= 0 { 0 } else { 1 + ticks_to_fade(excess * carry / easing) }
}

// This is `ticks_to_fade(most_excess)`, counted out because a constant can't call a spec function.
const longest_fade = count_longest_fade()

fn count_longest_fade() -> Int {
  var remaining = most_excess, ticks = 0
  while remaining > 0 { (remaining, ticks) = (remaining * carry / easing, ticks + 1) }
  ticks
}

// Her climb after a tick in thin air.
spec fn eased(climb: Int) -> Int { climb + (-glide_sink - climb) / easing }

// How much higher a climb carries her through thin air.
spec fn coast(climb: Int) -> Int {
  claim result >= 0
  decreases max(climb, 0)

  if eased(climb) <= 0 { 0 } else { eased(climb) + coast(eased(climb)) }
}

proof fn less_fades_sooner(less: Int, more: Int) {
  require less <= more
  claim ticks_to_fade(less) <= ticks_to_fade(more)
  decreases max(less, 0)

  if less > 0 {
    less_fades_sooner(less * carry / easing, more * carry / easing)
  }
}

proof fn less_coasts_less(less: Int, more: Int) {
  require less <= more
  claim coast(less) <= coast(more)
  decreases max(less, 0)

  if less > 0 { less_coasts_less(eased(less), eased(more)) }
}

// There are three ways to know that she'll fall short, with `left` ticks to go.
spec fn will_fall_short(flier: Bird, left: Int) -> Bool {
  excess(flier) <= most_excess
    and (will_peak_short(flier)
      or has_time_to_sink(flier, left)
      or has_bounced_too_low(flier, left))
}

// The first is that no bounce is helping her, and she'll stop climbing below the eyrie.
spec fn will_peak_short(flier: Bird) -> Bool {
  excess(flier) <= 0 and flier.height + coast(flier.climb) < eyrie_height
}

// In thin air, her height and what her climb will carry her fall by at least this much in a tick.
const slowest_sink = glide_sink - rounding

// If they come to no more than this, she's short, even though a sink counts against her height.
const sunk_short = just_short - carry * slowest_sink

// They come to most after a tick from just under thin air, with a downstroke on top of a bounce.
const highest_throw = thin_air - 1 + (1 + carry) * (top_climb + most_excess)

// The time to sink from there, with a tick to spare.
const sinking_ticks = (highest_throw - sunk_short).ceil_div(slowest_sink) + 1

// The second is that she has time to sink below the eyrie, from wherever she's thrown.
spec fn has_time_to_sink(flier: Bird, left: Int) -> Bool {
  flier.height + carry * max(flier.climb, -slowest_sink) <= sunk_short + slowest_sink * left
    and ticks_to_fade(excess(flier)) <= max(left - sinking_ticks, 0)
}

// All the height that a downstroke gives, shared out among the ticks of a wingbeat.
const stroke_share = ((1 + carry) * downstroke_lift).ceil_div(beat_ticks)

// Her `reach` is her height, what her climb will carry her, and the shares of the next downstroke
// that have built up. It grows by at most this much in a tick.
const most_gain = stroke_share + updraft_climb + rounding

// The reach that's allowed is that of a bounce off the highest nest, just before a downstroke.
const most_reach = highest_nest + carry * bounce + stroke_share * (beat_ticks - 1)

// That's above the eyrie, so it's only safe because her reach overstates a coast by this much.
const overstatement = most_reach - just_short

// The third is that she's too low to use her latest bounce before it fades or dusk comes.
spec fn has_bounced_too_low(flier: Bird, left: Int) -> Bool {
  since_downstroke = (flier.wing + beat_ticks - downstroke_tick) % beat_ticks
  reach = flier.height + carry * max(flier.climb, updraft_climb) + stroke_share * since_downstroke
  reach + most_gain * min(ticks_to_fade(excess(flier)), left) <= most_reach
}

// A bounce fades in time, her best try without one peaks short, and `most_reach` is safe.
proof fn limits_of_fading_and_coasting(climb: Int) {
  claim ticks_to_fade(most_excess) <= longest_fade
  claim thin_air - 1 + top_climb + coast(top_climb) < eyrie_height
  claim coast(climb) <= carry * max(climb, updraft_climb) - overstatement
}

// A bounce in this many last ticks of the day leaves no time to fade and then to sink.
const late_ticks = longest_fade + sinking_ticks

// The highest that the ground may be, with this many ticks to go. A late bounce has to be too low.
fn highest_ground(left: Int) -> Int {
  if left >= late_ticks { return island.tallest_crag }
  highest_nest - most_gain * min(left, longest_fade)
}

// A tick without a strong updraft can't save her.
proof fn stays_short(flier: Bird, left: Int, wants_beat: Bool, air: Air, ground: Elevation) {
  require 0 <= left < flight.dusk and ground <= highest_ground(left)
  require will_fall_short(flier, left + 1)
  require flier.height < thin_air or (air.draft != :up and not air.has_lift)
  claim will_fall_short(flier.after_tick(wants_beat, air, ground), left)

  later = flier.after_tick(wants_beat, air, ground)
  limits_of_fading_and_coasting(flier.climb)
  limits_of_fading_and_coasting(later.climb)
  less_fades_sooner(excess(later), most_excess)
  if later.climb <= top_climb { less_coasts_less(later.climb, top_climb) }
  if later.climb <= eased(flier.climb) { less_coasts_less(later.climb, eased(flier.climb)) }
  faded = max(excess(flier), 0) * carry / easing
  if excess(later) <= faded { less_fades_sooner(excess(later), faded) }
}

fn is_low_at(isle: Island, left: Int) -> Bool {
  isle.elevation_at(ring.wrap(isle.nest - left * bird.speed)) <= highest_ground(left)
}

fn is_low_before_nest(isle: Island) -> Bool {
  claim result == every left in 0..late_ticks { is_low_at(isle, left) }

  List.filled_by(late_ticks, left => is_low_at(isle, left)).all(is_low => is_low)
}

proof fn ground_is_low(isle: Island, left: Int, place: Place) {
  require is_low_before_nest(isle) and 0 <= left < flight.dusk
  require place == (isle.nest + (flight.dusk - left) * bird.speed) % ring.length
  claim isle.elevation_at(place) <= highest_ground(left)

  prove left >= late_ticks or is_low_at(isle, left)
}

const are_all_low: Bool = Level.all.all(level => is_low_before_nest(level.island()))

pub proof fn every_island_is_low_before_the_nest() { claim are_all_low }

// For any ticks in which the key is held, she's home only if she has been in thin air and under a
// strong updraft at once. Every cloud is of her own raising, as `Flight` claims.
pub fn no_eyrie_unaided(isle: Island, held_ticks: Set<Int>) -> Bool {
  require is_low_before_nest(isle)
  claim result

  var today = Flight(isle, goal: :eyrie)
  while today.status == :flying {
    // Unaided, she's always too low or too slow to make the eyrie in the time that's left.
    invariant today.status == :grounded or will_fall_short(today.bird, flight.dusk - today.ticks)
    invariant today.status == :grounded or today.ticks <= flight.dusk

    ahead = ring.wrap(today.place + bird.speed)
    if today.bird.height >= thin_air and today.weather.has_strong_updraft_at(ahead) { return true }
    wants_beat = held_ticks.has(today.ticks)
    (left, air, ground) =
      (flight.dusk - today.ticks - 1, today.air_at(ahead), isle.elevation_at(ahead))
    proof ground_is_low(isle, left, ahead)
    proof stays_short(today.bird, left, wants_beat, air, ground)
    today.advance(wants_beat)
  }

  today.status != :home
}
