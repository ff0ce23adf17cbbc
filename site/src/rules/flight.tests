import random
import ./cloud { Draft }
import ./helpers { flown, keeps_clear, random_stretches, sample_island }
import ./levels { Level }

test "if she never beats she is grounded on her first circuit, and no rain falls" {
  flight = flown(sample_island(), _ => false)
  expect flight.status == :grounded and flight.bird.plumes == 0 and flight.place > 10000
  expect flight.beats.is_empty() and flight.weather.landed.sum() == 0
}

test "a careful flight is back at the nest after four circuits of 24 seconds" {
  var flight = Flight(sample_island())
  while flight.status == :flying { flight.advance(keeps_clear(flight)) }
  expect flight.status == :home and flight.ticks == 96 * 30 and flight.place == 2000
  expect Set.of(flight.beats.map(beat => circuit_of(beat.tick))) == Set.of([1, 2, 3, 4])
}

test "a storm that she has raised still rains after she's grounded" {
  flight = flown(sample_island(), it => it.ticks < 200 and it.place > 10000)
  expect flight.status == :grounded and flight.weather.landed.sum() >= 10
}

test "whatever the player does, the day ends with no storm left" (wind: island.Wind, seed: u8) {
  var rng = random.new(seed)
  flight = flown(sample_island(wind: wind), it => keeps_clear(it) or rng.chance(0.02))
  expect flight.ticks >= dusk and flight.status != :flying
  expect flight.weather.clouds.all(cloud => cloud.water < 10)
}

// The claims leave out a call that panics, so this also looks for one.
test "on any island, a day runs to its end, and the mist has lost just what her beats lifted" (
  wind: island.Wind,
  seed: u16,
) {
  var rng = random.new(seed)
  eagerness = rng.float() / 4.0
  flight = flown(Island(wind, random_stretches(seed)), _ => rng.chance(eagerness))
  for strip, ground in flight.island.grounds {
    lifted = flight.beats.filter(beat => beat.place / 1000 == strip).sum(beat => beat.water)
    at_dawn = match ground {
      :lake => 14
      :marsh => 6
      else => 0
    }

    expect flight.weather.mist[strip] == at_dawn - lifted
  }
}

test "on her next circuit, a storm that she raised drags her down and a fair cloud lifts her" {
  (last_beat, draft) = each((150, Draft.down), (125, Draft.up))
  var flight = Flight(sample_island(wind: 0)), climbs = List<Int>()
  while flight.ticks < 900 {
    is_making_cloud = 95 <= flight.ticks < last_beat
    is_climbing_back = 230 < flight.ticks < 720 and flight.bird.height < 7000
    flight.advance(is_making_cloud or is_climbing_back)
    if flight.weather.draft_at(flight.place) == draft
        and flight.place < 20000
        and flight.ticks > 720 {
      climbs.push(flight.bird.climb)
    }
  }

  expect climbs.size > 20
  settled = climbs[climbs.size - 1]
  expect if draft == :down { settled < -90 } else { settled > 20 }
}

test "a beat under a cloud of 8 makes it a storm, though one that grew later is in reach" {
  presses = [
    0, 90, 105, 120, 165, 280, 305, 410, 440, 455, 485, 635, 665, 680, 700, 810, 825, 850, 865, 885,
  ]
  var flight = Flight(Level.pippin.island())
  while flight.ticks < 888 { flight.advance(presses.has(flight.ticks)) }
  expect flight.fresh_beat() is some(beat) and (beat.water, beat.place) == (2, 19800)
  clouds = flight.weather.clouds.sorted_by(cloud => cloud.place)
  expect clouds.map(cloud => (cloud.water, cloud.place))
    == [(10, 15060), (10, 20995), (2, 27731), (12, 51770)]
  expect clouds[1].storm_age == 1
}

// The cloud that got the water is one that wouldn't be as it is, had she not made that beat.
test "on any island, the cloud that a beat fed is known for a second, or until she lifts more" (
  wind: island.Wind,
  seed: u16,
) {
  var rng = random.new(seed), flight = Flight(Island(wind, random_stretches(seed)))
  var unfed = copy flight.weather, ticks_left = 0
  while not flight.is_over() {
    before = flight.weather
    flight.advance(flight.bird.height < 2500 or rng.chance(0.05))
    if flight.fresh_beat() is some(beat) and beat.water > 0 {
      (unfed, ticks_left) = (copy before, 31)
    }

    if ticks_left == 0 {
      expect flight.fed_cloud() is none
      continue
    }

    unfed.advance()
    ticks_left -= 1
    expect flight.fed_cloud() is some(fed) and not unfed.clouds.has(fed)
  }
}

// She has flown carefully until this tick, and is then on the ground with one plume and sinking.
fn about_to_scrape_at(ticks: Int) -> Flight {
  var flight = Flight(sample_island())
  while flight.ticks < ticks { flight.advance(keeps_clear(flight)) }
  ground = flight.island.elevation_at(flight.place)
  var battered = Bird.leaving(ground)
  while battered.after_tick(false, bird.still_air, ground).plumes > 0 {
    battered.fly(false, bird.still_air, ground)
  }

  Flight { ..flight, bird: battered }
}

test "a third scrape a tick short of the nest grounds her, and one on the nest itself doesn't" {
  (ticks, status) = each((2878, Status.grounded), (2879, Status.home))
  var flight = about_to_scrape_at(ticks)
  flight.advance(false)
  expect flight.bird.plumes == 0 and flight.status == status
  while not flight.is_over() { flight.advance(true) }
  expect flight.status == status and flight.circuit() == 4
}

test "a third scrape on the nest itself leaves her short of the eyrie, and not grounded" {
  var flight = Flight { ..about_to_scrape_at(2879), goal: :eyrie }
  flight.advance(false)
  expect flight.bird.plumes == 0 and flight.status == :short
}

test "on any island, finishing at 7600 is home and at 7599 is short" {
  (height, status) = each((7600, Status.home), (7599, Status.short))
  dawn = Flight(each(Level.all).island(), goal: :eyrie)
  flier = bird.level_at(height + 5)
  var flight = Flight { ..dawn, ticks: 2879, distance: 287900, place: 2900, bird: flier }
  flight.advance(false)
  expect (flight.bird.height, flight.status) == (height, status)
}

// She's put this far into a flight for the eyrie. Its one cloud was raised at `place`, `age` ticks
// ago.
pub fn under_way(
  island: Island,
  ticks: Int,
  flier: Bird,
  place: Place,
  water: Int,
  age: Int = 90,
) -> Flight {
  var sky = Weather.at_dawn(island)
  for _ in 0..water / 2 { _ = sky.beat(place, 5000) }
  for _ in 0..age { sky.advance() }
  Flight {
    island,
    goal: :eyrie,
    weather: sky,
    bird: flier,
    place: ring.wrap(island.nest + ticks * bird.speed),
    distance: ticks * bird.speed,
    ticks,
    beats: [Beat { tick: 1, place, height: 5000, water, is_feeble: false }],
  }
}

// She's about to fly over a full strip of lake, under a cloud of this much water.
pub fn over_the_lake(flier: Bird, water: Int, age: Int = 90) -> Flight {
  under_way(sample_island(wind: 0), 850, flier, 14500, water, age: age)
}

test "in thin air a downstroke lifts water as ever, but lifts her only in a strong updraft" {
  (from, water, to, is_feeble) = each(
    (5999, 0, 6224, false),
    (6000, 0, 5995, true),
    (6000, 6, 5995, true),
    (6000, 8, 6234, false),
  )
  var flight = over_the_lake(bird.level_at(from, is_downstroke_next: true), water)
  flight.advance(false)
  expect flight.bird.height == to
  expect flight.fresh_beat() is some(beat) and (beat.water, beat.is_feeble) == (2, is_feeble)
}

test "gliding in thin air, she rises and rests faster only under a cloud of 8 or more" {
  (from, water, to, strength) =
    each((6000, 6, 5995, 303), (6000, 8, 6004, 306), (5999, 6, 6003, 306))
  var flight = over_the_lake(bird.level_at(from), water)
  flight.advance(false)
  expect (flight.bird.height, flight.bird.strength) == (to, strength)
}

test "in thin air a big cloud lifts her only once it has settled, and until it rains" {
  (age, to) = each((89, 5995), (90, 6234), (539, 6234), (540, 5985))
  var flight = over_the_lake(bird.level_at(6000, is_downstroke_next: true), 10, age: age)
  flight.advance(false)
  expect flight.bird.height == to
}

test "a flight for the nest has no thin air" {
  var flight = over_the_lake(bird.level_at(6000, is_downstroke_next: true), 6)
  flight.goal = :nest
  flight.advance(false)
  expect flight.bird.height == 6234
}
