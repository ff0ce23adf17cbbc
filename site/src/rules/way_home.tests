import random
import ./helpers { sample_island }
import ./island { Island, Wind }
import ./levels { Level }
import ./recordings

// The gauge, and the places of the outlines.
fn reading(today: Flight) -> (Bool, List<Int>) {
  way = WayHome.of(today)
  (way.is_due, way.updrafts.map(cloud => cloud.place).sorted())
}

// Pippin Isle's recording for the eyrie, up to this tick.
fn recorded_until(ticks: Int) -> Flight {
  var today = Flight(Level.pippin.island(), goal: :eyrie)
  while today.ticks < ticks { today.advance(recordings.wants_beat(:pippin, today)) }
  today
}

test "an outline comes with a cloud of 8, and goes when that becomes a storm" {
  readings = [127, 128, 162, 163].map(ticks => reading(recorded_until(ticks)))
  expect readings == [(false, []), (false, [42662]), (false, [42662]), (false, [])]
}

test "an updraft is due from the beat that raises it, whether or not she climbs in time" {
  set_time_limit(120s)
  skipped = each(none, some(2848))
  var today = Flight(Level.pippin.island(), goal: :eyrie)
  while not today.is_over() {
    today.advance(today.ticks != skipped and recordings.wants_beat(:pippin, today))
    is_read = today.fresh_beat() is not none or today.ticks == 487 or today.ticks >= 2800
    if not is_read { continue }
    (is_due, outlines) = reading(today)
    expect is_due == (today.ticks >= 488) and outlines.has(1727) == is_due
  }

  expect reading(today) == (true, [1727, 51014])
  expect today.dusk_updrafts.map(cloud => cloud.place).sorted() == [1727, 51014]
}

test "one beat too many turns her way home into a storm that's gone by dusk" {
  presses = [65, 110, 125, 160, 175, 190, 220, 360, 440, 455, 485]
  var today = Flight(Level.pippin.island(), goal: :eyrie)
  while today.ticks < 458 { today.advance(presses.has(today.ticks)) }
  expect reading(today) == (true, [362])
  while today.ticks < 488 { today.advance(presses.has(today.ticks)) }
  expect today.fed_cloud()?.water == 10 and reading(today) == (false, [])
}

test "once she's grounded no updraft is due, though its cloud still gets there" {
  var today = recorded_until(488)
  while today.status == :flying { today.advance(false) }
  expect today.status == :grounded and reading(today) == (false, [1727])
  while not today.is_over() { today.advance(false) }
  expect reading(today) == (false, [1727])
}

// With no wind, a cloud of 8 stays where it's raised, and reaches 1,840 each way. The nest is at
// 17,000 here, so the approach begins at 11,000.
test "an updraft counts at either end of the approach, and not a hair beyond" {
  (place, is_due) = each((9159, false), (9160, true), (18840, true), (18841, false))
  lakeland = Island(0, [island.lake(34), island.meadow(38)])
  var today = flight.under_way(lakeland, 2800, bird.level_at(9000), place, 8)
  expect WayHome.of(today).is_due == is_due
  while today.status == :flying { today.advance(false) }
  expect today.status != :grounded and today.has_met_updraft == is_due
}

test "an updraft that she has passed under stays due, though it's raining by dusk" {
  lakeland = Island(0, [island.lake(34), island.meadow(38)])
  var today = flight.under_way(lakeland, 2800, bird.level_at(9000), 11000, 10, age: 510)
  while not today.is_over() {
    expect reading(today) == (true, [])
    today.advance(false)
  }
}

type Tick = Int where 0 <= it <= 2880

fn is_strong(cloud: Cloud) -> Bool {
  cloud.water >= 8 and cloud.age >= 90 and cloud.stage() != :raining
}

// This goes by the clouds themselves, and not by the flight's record of them. After her last wet
// beat she keeps herself up by beating only over dry ground.
test "in any wind, the gauge and the outlines come true if she lifts no more water" (
  wind: Wind,
  seed: u16,
  last_wet_beat: Tick,
) {
  var rng = random.new(seed), today = Flight(sample_island(wind: wind), goal: :eyrie)
  var promised = WayHome.of(today), has_met = false
  while today.ticks < 2880 {
    is_dry_ahead = today.island.ground_at(ring.wrap(today.place + 300)).is_dry()
    may_lift = today.ticks < last_wet_beat and rng.chance(0.05)
    (before, was_flying) = (copy today.weather.clouds, today.status == :flying)
    today.advance(if is_dry_ahead { today.bird.height < 5500 } else { may_lift })
    if today.fresh_beat() is some(beat) and beat.water > 0 { promised = WayHome.of(today) }
    is_under = before.any(cloud => is_strong(cloud) and cloud.covers(today.place))
    if was_flying and today.ticks >= 2820 and is_under { has_met = true }
  }

  expect promised.updrafts == today.weather.clouds.filter(cloud => is_strong(cloud))
  expect promised.is_due == has_met or today.status == :grounded
  while not today.is_over() { today.advance(false) }
  expect WayHome.of(today) == WayHome { is_due: has_met, updrafts: promised.updrafts }
}
