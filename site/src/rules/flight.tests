import random
import ./helpers { flown, keeps_clear, sample_island }

test "if she never beats she is grounded on her first circuit, and no rain falls" {
  flight = flown(sample_island(), _ => false)
  expect flight.status == :grounded and flight.bird.plumes == 0 and flight.place > 10000
  expect flight.beats.is_empty() and flight.weather.landed.sum() == 0
}

test "a careful flight is back at the nest after four circuits of 24 seconds" {
  var flight = Flight(sample_island())
  while flight.status == :flying { flight.advance(keeps_clear(flight)) }
  expect flight.status == :home and flight.ticks == 96 * 30 and flight.place == 2000
  expect Set.of(flight.beats.map(beat => beat.circuit())) == Set.of([0, 1, 2, 3])
}

test "a storm that she has raised still rains after she's grounded" {
  flight = flown(sample_island(), it => it.ticks < 200 and it.place > 10000)
  expect flight.status == :grounded and flight.weather.landed.sum() >= 10
}

test "whatever the player does, the day ends with no storm left" (wind: island.Wind, seed: u8) {
  var rng = random.new(seed)
  flight = flown(sample_island(wind: wind), it => keeps_clear(it) or rng.chance(0.02))
  expect flight.ticks >= dusk and flight.status != :flying
  expect flight.weather.clouds.all(cloud => cloud.water < 10)
}
