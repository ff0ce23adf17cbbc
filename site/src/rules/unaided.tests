import random

// The claim leaves out a call that panics, so this also looks for one.
test "on the five islands, no play gets her to the eyrie without a strong updraft" (
  level: Level,
  seed: u16,
) {
  var rng = random.new(seed), held = Set<Int>()
  eagerness = 0.03 + rng.float() / 4.0
  for tick in 0..flight.dusk {
    if rng.chance(eagerness) { held.add(tick) }
  }

  expect no_eyrie_unaided(level.island(), held)
}
