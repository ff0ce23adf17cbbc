import random
import ./harvest { Harvest }
import ./helpers { beats_short_of_the_eyrie, flown, random_stretches }
import ./island { Wind }
import ./ledger { Ledger }
import ./levels { Level }
import ./outlook
import ./way_home { WayHome }

fn on_pippin(goal: Goal) -> Logbook { Logbook(Level.pippin.island(), goal) }

// Flies on to the end of this tick, or of the day.
fn fly(edit log: Logbook, wants_beat: fn(Int) -> Bool, until: Int = Int.max_value()) {
  while log.today.ticks < until and not log.today.is_over() {
    log.advance(wants_beat(log.today.ticks))
  }
}

fn held_until(tick: Int) -> Logbook {
  var log = on_pippin(:nest)
  fly(edit log, _ => true, until: tick)
  log
}

// The stars and the loads.
fn score(today: Flight) -> (Int, Int) {
  (harvest.stars(today).size, Harvest(today.island, today.weather).loads())
}

test "going back from tick 1000 returns to the nest, and the day then goes as if she never had" {
  var log = held_until(1000)
  log.go_back()
  her = log.today.bird
  expect (log.circuit(), log.today.ticks, log.today.place) == (2, 720, log.today.island.nest)
  expect (her.height, her.strength, her.plumes) == (8850, 30, 3)
  expect log.today.weather.clouds.map(cloud => (cloud.water, cloud.place))
    == [(8, 20626), (6, 51247)]

  fly(edit log, _ => true)
  effort = Ledger.of(log.today)
  expect log.today.status == :home and score(log.today) == (1, 10)
  expect (effort.wet_beats, effort.lifted, effort.dry_beats) == (20, 40, 73)
  expect log.today == flown(Level.pippin.island(), _ => true)
}

// The circuit that's about to be flown, and the ticks that are kept.
fn back_from(tick: Int) -> (Int, Int) {
  var log = held_until(tick)
  log.go_back()
  (log.circuit(), log.today.ticks)
}

test back_from {
  0    => (1, 0)
  720  => (1, 0)
  721  => (2, 720)
  1440 => (2, 720)
  1441 => (3, 1440)
  2160 => (3, 1440)
  2161 => (4, 2160)
  2880 => (4, 2160)
  9999 => (4, 2160)
}

test "she finishes a beat that she was in the middle of" {
  var log = held_until(2500)
  log.go_back()
  expect (log.today.ticks, log.today.bird.height) == (2160, 9000) and log.today.bird.wing > 0
  for wing in log.today.bird.wing + 1..=15 {
    log.advance(false)
    expect log.today.bird.wing == wing % 15
  }
}

test "while she waits, each time goes back one more circuit, as far as dawn" {
  var log = held_until(2500)
  log.go_back()
  for expected in [(3, 1440), (2, 720), (1, 0), (1, 0)] {
    log.go_back()
    expect (log.circuit(), log.today.ticks) == expected
  }

  expect log == on_pippin(:nest)
}

test "once she has been set going, she's on the circuit ahead, even before its first tick" {
  var log = held_until(2500)
  log.go_back()
  log.set_going()
  expect log.circuit() == 4 and not log.is_waiting()
  log.go_back()
  expect (log.circuit(), log.today.ticks) == (4, 2160)
}

test "after a fall she goes back to the circuit that she fell on, however late the evening is" {
  var log = held_until(1440)
  fly(edit log, _ => false, until: 2120)
  expect log.today.status == :flying
  log.advance(false)
  expect log.today.status == :grounded

  fly(edit log, _ => false, until: each(2121, 2160, 2161, 2880, 9999))
  log.go_back()
  expect (log.today.ticks, log.today.bird.height, log.today.bird.plumes) == (1440, 8560, 3)
  fly(edit log, _ => true)
  expect log.today == flown(Level.pippin.island(), _ => true)
}

// The rain that each orchard has had, and the rain that's due on it.
fn orchards(today: Flight) -> List<(Int, Int)> {
  now = Harvest(today.island, today.weather).yields
  later = Harvest(today.island, outlook.forecast(today)).yields
  [0, 1].map(at => (now[at].rain, later[at].rain - now[at].rain))
}

// The gauge, and the places of the outlines.
fn way(today: Flight) -> (Bool, List<Int>) {
  home = WayHome.of(today)
  (home.is_due, home.updrafts.map(cloud => cloud.place).sorted())
}

test "the fields, the rain that's due and the way home go back with her" {
  var log = on_pippin(:eyrie)
  fly(edit log, tick => beats_short_of_the_eyrie.has(tick), until: 1300)
  expect orchards(log.today) == [(10, 0), (0, 12)]
  log.go_back()
  expect orchards(log.today) == [(1, 9), (0, 0)] and way(log.today) == (true, [1727])
  log.go_back()
  expect orchards(log.today) == [(0, 0), (0, 0)] and way(log.today) == (false, [])
  expect log.today.weather.clouds.is_empty() and log.today.goal == :eyrie
}

test "short of the eyrie, she can fly the last circuit again and get home" {
  var log = on_pippin(:eyrie)
  fly(edit log, tick => beats_short_of_the_eyrie.has(tick))
  expect (log.today.status, log.today.bird.height) == (:short, 6521) and score(log.today) == (2, 54)
  expect way(log.today) == (true, [1727, 51014])

  log.go_back()
  expect (log.today.ticks, log.today.bird.height, log.today.bird.strength) == (2160, 4248, 399)
  expect orchards(log.today) == [(12, 10), (12, 10)] and way(log.today) == (true, [1727])
  expect not log.today.has_met_updraft and log.today.dusk_updrafts.is_empty()

  fly(edit log, tick => tick is 2160 | 2848 or beats_short_of_the_eyrie.has(tick))
  effort = Ledger.of(log.today)
  expect (log.today.status, log.today.bird.height) == (:home, 8240) and score(log.today) == (2, 52)
  expect (log.today.beats.size, effort.wet_beats, effort.lifted) == (69, 26, 72)
}

// The model notes the ticks in which a beat really began, and not the presses, and flies them
// straight through.
test "on any island, after any going back, the day is one flown straight with the same beats" (
  wind: Wind,
  seed: u16,
  goal: Goal,
) {
  set_time_limit(120s)
  isle = Island(wind, random_stretches(seed))
  var rng = random.new(seed), log = Logbook(isle, goal), begun = Set<Int>()
  for goes_back in [true, true, true, false] {
    var last_flown = 0
    until = if goes_back { log.today.ticks + 1 + rng.below(3000) } else { Int.max_value() }
    while log.today.ticks < until and not log.today.is_over() {
      (tick, is_flying) = (log.today.ticks, log.today.status == :flying)
      log.advance(rng.chance(if log.today.bird.height < 7500 { 0.5 } else { 0.02 }))
      if is_flying { last_flown = tick + 1 }
      if is_flying and log.today.bird.wing == 1 { begun.add(tick) }
    }

    if not goes_back { break }
    var starts = [0, 720, 1440, 2160].filter(start => start < last_flown)
    log.go_back()
    while rng.chance(0.3) {
      log.go_back()
      _ = starts.pop()
    }

    start = starts.last() else 0
    expect log.today.ticks == start and log.circuit() == start / 720 + 1
    begun.retain(tick => tick < start)
  }

  expect log.today == flown(isle, it => begun.has(it.ticks), goal: goal)
}
