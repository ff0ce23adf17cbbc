import random

// The claim leaves out a call that panics, so this also looks for one.
test "on the five islands, no play gets her to the eyrie without a strong updraft" (
  level: Level,
  seed: u16,
) {
  var rng = random.new(seed), held = Set<Int>()
  eagerness = 0.03 + rng.float() / 4.0
  for tick in 0..flight.dusk {
    if rng.chance(eagerness) { held.add(tick) }
  }

  expect no_eyrie_unaided(level.island(), held)
}

test "with today's tuning, the proof's figures come to these" {
  expect top_climbs == [78, 72, 67, 293, 257, 226, 199, 176, 156, 139, 125, 113, 102, 93, 85]
  expect (most_excess, longest_fade) == (233, 27)
  expect (slowest_sink, sunk_short, sinking_ticks, late_ticks) == (30, 7419, 77, 104)
  expect (stroke_share, most_gain, most_reach, overstatement) == (108, 144, 7712, 113)
}
