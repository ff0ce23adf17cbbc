import ./harvest
import ./helpers { back_under_her_cloud, sample_island }
import ./recordings

// The hint in a flight for the nest, on an island that teaches flying.
fn hint(today: Flight) -> Hint? { hint_on(:pippin, today, none) }

// The hints that a player sees, in order, who holds the key in just these ticks.
fn hints_until(last_tick: Int, hold_from: Int, hold_to: Int) -> List<Hint> {
  var today = Flight(sample_island()), seen = List<Hint>()
  while today.ticks < last_tick {
    today.advance(hold_from <= today.ticks < hold_to)
    if hint(today) is some(shown) and seen.last() != shown { seen.push(shown) }
  }

  seen
}

test "a player is led down to the lake, told to beat, and told of the storm" {
  expect hints_until(200, 80, 180) == [:mist_ahead, :over_mist, :brewing]
}

test "a player who only glides is told to climb" { expect hints_until(240, 0, 0).has(:too_low) }

test "a player who never lets go is told why she has stopped beating" {
  expect hints_until(160, 0, 160).last() == :spent
}

// The wind carries the cloud clear of the lake, where she'd be told to beat instead.
test "a player who comes around under her own cloud is told of its draft" {
  expect hint(back_under_her_cloud(150, wind: 16)) == :downdraft
  expect hint(back_under_her_cloud(125, wind: 16)) == :updraft
}

test "a player who only does what the hints say, a little late, gets home with a good harvest" {
  delay = each(3, 6, 9, 12)
  var today = Flight(Level.pippin.island()), orders = List.filled(delay, true)
  while not today.is_over() {
    orders.push(hint(today) is some(:over_mist | :too_low))
    today.advance(orders.remove(0))
  }

  expect harvest.stars(today)[..2] == [:home, :good_harvest]
}

// The eyrie's own hints that a player sees, with the circuit of each.
fn eyrie_hints(level: Level, wants_beat: fn(Flight) -> Bool) -> List<(Int, Hint)> {
  var today = Flight(level.island(), goal: :eyrie), seen = List<(Int, Hint)>()
  var way = WayHome.of(today)
  while today.status == :flying {
    shown = hint_on(level, today, way)
    if shown is some(it) and it is :thin_air | :no_way_home | :approach {
      if not seen.has((today.circuit(), it)) { seen.push((today.circuit(), it)) }
    }

    today.advance(wants_beat(today))
    if today.fresh_beat() is some(beat) and beat.water > 0 { way = WayHome.of(today) }
  }

  seen
}

test "on any island, a player who never lets go is told of thin air, and of having no way home" {
  seen = eyrie_hints(each(Level.all), _ => true)
  expect seen.has((1, :thin_air)) and seen.any(((_, shown)) => shown == :no_way_home)
}

test "with an updraft due, she's told to climb into the approach on the last circuit alone" {
  level = each(Level.all)
  seen = eyrie_hints(level, it => recordings.wants_beat(level, it))
  expect seen.filter(((_, shown)) => shown == :approach) == [(4, :approach)]

  // That recording raises its way home at the last marsh, just before the approach.
  expect seen.has((4, :no_way_home)) == (level == :dry_teeth)
}

test "in thin air, she isn't told of an updraft that doesn't reach her" {
  hints = [(5999, 6), (6000, 6), (6000, 8)].map(((height, water)) => {
    flier = bird.level_at(height)
    today = flight.under_way(sample_island(wind: 36), 960, flier, 15000, water, age: 340)
    hint(today)
  })

  expect hints == [:updraft, none, :updraft]
}

// A plain model of the hints on flying.
fn expected_hint(today: Flight) -> Hint? {
  draft = today.air_at(today.place).draft
  is_storm_new = today.weather.clouds.any(cloud => 0 < cloud.storm_age < 100)
  if today.bird.strength < 60 { return :spent }
  if is_damp_within(today, 0) and not is_storm_new { return :over_mist }
  if outlook.glide_path(today, 50).any(it => it.is_scrape) { return :too_low }
  if is_storm_new { return :brewing }
  if draft == :down { return :downdraft }
  if draft == :up { return :updraft }
  if is_damp_within(today, 8) { :mist_ahead } else { none }
}

test "a flight for the nest has its hints on the first island, and none on the rest" {
  is_held = each(true, false)
  var today = Flight(Level.pippin.island())
  while today.status == :flying {
    expect hint_on(:pippin, today, none) == expected_hint(today)
    expect hint_on(:haymaker, today, none) is none
    today.advance(is_held or recordings.wants_beat(:pippin, today))
  }
}
