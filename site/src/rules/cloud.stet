// A cloud stays fair for as long as it's small. Once it holds enough water it's a storm, which
// brews for most of a circuit and then rains, a unit at a time, until nothing is left.
import ./island { Wind }
import ./merges { has_only_merged, is_one_merge }
import ./ring { Place }

pub const storm_water = 10
pub const brewing_ticks = 540
pub const ticks_per_drop = 30

// A new cloud has no updraft yet, so she meets the lift that she makes on her next circuit.
pub const settling_ticks = 90

// The updraft of a cloud with this much water is strong, and reaches into thin air.
pub const strong_water = 8

// A cloud with more water than this is no wider, and no slower.
const full_grown = 24

// How far from a cloud's edge a downstroke can be, and still feed it.
const wake = 3200

pub type Stage = fair | brewing | raining
pub type Draft = still | up | down

pub data Cloud { id: Int, place: Place, water: Int, age: Int = 0, storm_age: Int = 0 }
  where water >= 1 and age >= 0 and storm_age >= 0

pub fn Cloud.stage(self) -> Stage {
  if @storm_age >= brewing_ticks { return :raining }
  if @storm_age > 0 or @water >= storm_water { :brewing } else { :fair }
}

pub fn Cloud.draft(self) -> Draft {
  if @stage() == :raining { return :down }
  if @age >= settling_ticks { :up } else { :still }
}

pub fn Cloud.has_strong_updraft(self) -> Bool {
  claim result == (@water >= 8 and @age >= settling_ticks and @storm_age < brewing_ticks)

  @draft() == :up and @water >= strong_water
}

pub fn Cloud.radius(self) -> Int {
  claim 1280 <= result <= 3120

  1200 + 80 * min(@water, full_grown)
}

// A heavy cloud lags behind the wind, so lighter ones catch up with it.
pub fn Cloud.speed(self, wind: Wind) -> Int { wind * (72 - min(@water, full_grown)) / 72 }

// How far a place is beyond the cloud's edge.
fn Cloud.gap_to(self, place: Place) -> Int { ring.offset(@place, place).abs() - @radius() }

pub fn Cloud.covers(self, place: Place) -> Bool { @gap_to(place) <= 0 }

pub fn Cloud.touches(self, other: Cloud) -> Bool {
  claim result == (ring.between(@place, other.place) <= @radius() + other.radius())

  @gap_to(other.place) <= other.radius()
}

pub spec fn Cloud.is_over(self, place: Place) -> Bool { ring.between(@place, place) <= @radius() }

pub spec fn Cloud.is_in_wake_of(self, beat: Place) -> Bool {
  ring.between(@place, beat) <= @radius() + wake
}

// Whether a unit of water falls from the middle of this cloud in the coming tick.
pub fn Cloud.is_dropping(self) -> Bool { @stage() == :raining and @storm_age % ticks_per_drop == 0 }

// The cloud a tick later, or none if it has rained itself out.
pub fn Cloud.after_tick(self, wind: Wind) -> Cloud? {
  // It drifts downwind, at between two thirds of the wind's speed and all of it.
  claim if result is some(later) {
    drift = ring.offset(@place, later.place)
    min(wind, wind * 2 / 3) <= drift <= max(wind, wind * 2 / 3)
  }

  // Only a storm that has brewed loses any water, and then a unit at a time.
  spec lost = @water - (result?.water else 0)
  claim lost == 0 or (lost == 1 and @storm_age >= brewing_ticks)

  // Every cloud gets older, so it settles in time, and none starts to brew with less than 10 units.
  spec is_storm = @storm_age > 0 or @water >= 10
  claim if result is some(later) {
    later.age == @age + 1 and later.storm_age == (if is_storm { @storm_age + 1 } else { 0 })
  }

  water = @water - (if @is_dropping() { 1 } else { 0 })
  if water == 0 { return none }
  Cloud {
    id: @id,
    place: ring.wrap(@place + @speed(wind)),
    water,
    age: @age + 1,
    storm_age: if @stage() == :fair { 0 } else { @storm_age + 1 },
  }
}

// It holds the water of both, and lies on the shorter way between the two, where they balance, to
// the nearest whole place.
pub spec fn Cloud.balances(self, a: Cloud, b: Cloud) -> Bool {
  (from_a, from_b) = (ring.between(a.place, @place), ring.between(b.place, @place))
  @water == a.water + b.water
    and from_a + from_b == ring.between(a.place, b.place)
    and (from_a * a.water - from_b * b.water).abs() < @water
}

// Two clouds become one at the center of their weight. It's as far along as the older of them was.
pub fn merge(a: Cloud, b: Cloud) -> Cloud {
  claim result.balances(a, b)

  // Feeding a cloud never takes away its updraft.
  claim result.age >= a.age and result.age >= b.age

  water = a.water + b.water
  Cloud {
    id: if a.water >= b.water { a.id } else { b.id },
    place: ring.wrap(a.place + ring.offset(a.place, b.place) * b.water / water),
    water,
    age: max(a.age, b.age),
    storm_age: max(a.storm_age, b.storm_age),
  }
}

pub spec fn are_apart(clouds: [Cloud]) -> Bool {
  every later in 0..clouds.size {
    every earlier in 0..later { not clouds[earlier].touches(clouds[later]) }
  }
}

// How far along the oldest storm is, or 0 if there's none.
pub spec fn oldest_storm_age(clouds: [Cloud]) -> Int {
  claim result >= 0 and every each in clouds { each.storm_age <= result }
  claim result == 0 or any each in clouds { each.storm_age == result }

  last = clouds.last() else return 0
  max(oldest_storm_age(clouds[..clouds.size - 1]), last.storm_age)
}

// The last cloud has grown from something that arrived at `place`, and the rest are as they were.
// It's right there if it took in no other cloud, and each that it took in may have pulled it up to
// six and a half strips.
pub spec fn has_grown_at(place: Place, before: [Cloud], after: [Cloud]) -> Bool {
  taken_in = before.size + 1 - after.size
  after.last() is some(grown)
    and ring.between(place, grown.place) <= 6500 * taken_in
    and every at in 0..after.size - 1 { before.has(after[at]) }
}

// The cloud at `fed` has become the last, by taking in the puff and then any that it touched.
spec fn has_fed(fed: Int, puff: Cloud, before: [Cloud], after: [Cloud]) -> Bool {
  after.last() is some(grown)
    and not after.has(before[fed])
    and grown.water >= before[fed].water + puff.water
    and has_only_merged(before[..fed] + before[fed + 1..] + [merge(before[fed], puff)], after)
}

// Water that's lifted under a cloud ends up in that cloud, whatever its age or stage. Under none,
// it goes to the last of those in her wake.
pub spec fn has_fed_the_right_cloud(puff: Cloud, before: [Cloud], after: [Cloud]) -> Bool {
  is_in_the_open = every each in before { not each.is_over(puff.place) }
  every at, each in before {
    is_last_in_wake = each.is_in_wake_of(puff.place)
      and every later in at + 1..before.size { not before[later].is_in_wake_of(puff.place) }
    if each.is_over(puff.place) or (is_in_the_open and is_last_in_wake) {
      has_fed(at, puff, before, after)
    }
  }
}

// What she lifts goes to the cloud that she's under. Failing that it's drawn into the latest one
// that's in her wake, so a run of beats grows one cloud.
pub fn feed(edit clouds: List<Cloud>, puff: Cloud) {
  claim has_grown_at(puff.place, old clouds, clouds)
  claim if are_apart(old clouds) { has_fed_the_right_cloud(puff, old clouds, clouds) }

  overhead = clouds.find_where(other => other.covers(puff.place))
  near = overhead else clouds.find_last_where(other => other.gap_to(puff.place) <= wake)

  // Two clouds that were both over her would be touching.
  prove if are_apart(clouds) {
    every at, each in clouds {
      if each.is_over(puff.place) { near == at }
    }
  }

  fed = if near is some(at) { merge(clouds.remove(at), puff) } else { puff }
  prove if are_apart(old clouds) and near is some(at) { not clouds.has((old clouds)[at]) }
  gather(edit clouds, fed)
}

// Puts a cloud among others, merging it with every one that it touches as it grows.
pub fn gather(edit clouds: List<Cloud>, arrival: Cloud) {
  claim clouds.sum(cloud => cloud.water) == old clouds.sum(cloud => cloud.water) + arrival.water
  claim clouds.size <= old clouds.size + 1
  claim if are_apart(old clouds) { are_apart(clouds) }
  claim has_grown_at(arrival.place, old clouds, clouds)
  claim clouds.last() is some(last) and last.water >= arrival.water

  // It merges just when it touches a cloud.
  claim (clouds.size > old clouds.size) == every other in old clouds { not other.touches(arrival) }
  claim if clouds.size > old clouds.size { clouds == old clouds + [arrival] }

  // However it grows, it takes in no cloud that's far away.
  claim every other in old clouds {
    clouds.has(other)
      or ring.between(arrival.place, other.place) <= 6500 * (old clouds.size + 1 - clouds.size)
  }

  // Every merge is between two clouds that touch, and is where they balance. `sky` is the clouds as
  // they were before this call's merges, or before earlier ones too.
  claim every sky: List<Cloud> {
    if has_only_merged(sky, old clouds + [arrival]) { has_only_merged(sky, clouds) }
  }

  // Merging never sets a storm back.
  claim oldest_storm_age(clouds) == max(oldest_storm_age(old clouds), arrival.storm_age)

  var grown = arrival
  while clouds.find_where(other => other.touches(grown)) is some(at) {
    invariant if are_apart(old clouds) { are_apart(clouds) }
    invariant clouds.size < old clouds.size or (clouds == old clouds and grown == arrival)
    invariant every sky: List<Cloud> {
      if has_only_merged(sky, old clouds + [arrival]) { has_only_merged(sky, clouds + [grown]) }
    }

    spec earlier = clouds + [grown]
    grown = merge(clouds.remove(at), grown)
    prove is_one_merge(earlier, clouds + [grown], at, earlier.size - 1)
  }

  clouds.push(grown)
}
