// All of the island's water. Each unit starts as mist, may be lifted into a cloud, and may then
// land as rain.
import ./cloud { Cloud, Draft }
import ./island { Island, Wind }
import ./merges
import ./ring { Place }

// A wingbeat needs this much mist under it to make any cloud.
pub const enough_mist = 4

// The mist is thickest near the water, so a beat that's made down in it lifts more.
pub const mist_top = 3000
pub const low_scoop = 4
pub const high_scoop = 2

pub type Weather {
  // `mist` and `landed` have a count for each strip.
  pub readonly mist: List<Int>,
  pub readonly clouds: List<Cloud>,
  pub readonly landed: List<Int>,
  pub readonly total: Int,
  wind: Wind,
  next_id: Int = 0,
}
  claim @mist.size == ring.strip_count and @landed.size == ring.strip_count
  claim every units in @mist { units >= 0 }
  claim every units in @landed { units >= 0 }
  // Clouds that touch have merged.
  claim cloud.are_apart(@clouds)

  // No water is ever made or lost.
  claim @mist.sum() + @clouds.sum(cloud => cloud.water) + @landed.sum() == @total

pub fn Weather.at_dawn(island: Island) -> Weather {
  claim result.clouds.is_empty() and result.landed.all(units => units == 0)
  claim every strip in 0..ring.strip_count { result.mist[strip] == island.grounds[strip].mist }
  claim result.wind == island.wind

  mist = island.grounds.map(ground => ground.mist)
  landed = List.filled(ring.strip_count, 0)
  Weather { total: mist.sum(), mist, clouds: [], landed, wind: island.wind }
}

pub spec fn Weather.water_aloft(self) -> Int { @clouds.sum(cloud => cloud.water) }

// A downstroke lifts mist from the strip beneath it into a cloud. Returns how much it lifted.
pub fn Weather.beat(edit self, place: Place, height: Int) -> Int {
  spec beneath = ring.strip_at(place)
  claim result >= 0 and (result > 0) == (old @mist[beneath] >= enough_mist)
  claim if result > 0 {
    result == (if height <= mist_top { 4 } else { 2 })
  }

  claim if result == 0 { identical(self, old self) }
  claim @water_aloft() == old @water_aloft() + result
  claim every strip in 0..ring.strip_count {
    @mist[strip] == old @mist[strip] - (if strip == beneath { result } else { 0 })
  }

  claim @landed == old @landed and @total == old @total and @wind == old @wind

  // The water goes to one cloud, by the beat. That's a new one just when none was in her wake.
  spec is_sky_clear = every each in old @clouds { not each.is_in_wake_of(place) }
  claim if result > 0 { cloud.has_grown_at(place, old @clouds, @clouds) }
  claim (@clouds.size > old @clouds.size) == (result > 0 and is_sky_clear)
  claim if result > 0 and is_sky_clear {
    @clouds == old @clouds + [Cloud { id: old @next_id, place, water: result }]
  }

  claim if result > 0 {
    puff = Cloud { id: old @next_id, place, water: result }
    cloud.has_fed_the_right_cloud(puff, old @clouds, @clouds)
  }

  strip = ring.strip_at(place)
  if @mist[strip] < enough_mist { return 0 }
  water = if height <= mist_top { low_scoop } else { high_scoop }
  @mist[strip] -= water
  cloud.feed(edit @clouds, Cloud { id: @next_id, place, water })
  @next_id += 1
  water
}

spec fn drops_on(strip: Int, clouds: [Cloud]) -> Int {
  clouds.count(cloud => cloud.is_dropping() and ring.strip_at(cloud.place) == strip)
}

spec fn is_near_any(moved: Cloud, clouds: [Cloud], merges: Int) -> Bool {
  any before in clouds {
    ring.between(before.place, moved.place) <= 40 + 6500 * merges
  }
}

// The clouds as they'd be a tick later, if none merged.
spec fn left_to_drift(clouds: [Cloud], wind: Wind) -> [Cloud] {
  clouds.filter_map(each => each.after_tick(wind))
}

// If she doesn't beat again, the storms are over within this many ticks. The oldest one's next drop
// is known, and at worst each unit after that has to wait for a new storm to brew.
pub spec fn Weather.most_stormy_ticks(self) -> Int {
  age = cloud.oldest_storm_age(@clouds)
  until_next_drop = max(cloud.brewing_ticks - age, (-age).floor_mod(cloud.ticks_per_drop))
  until_next_drop + @water_aloft() * (cloud.brewing_ticks + 1)
}

// In a tick the clouds rain, drift and merge.
pub fn Weather.advance(edit self) {
  // Left to itself, the weather never makes a cloud.
  claim @mist == old @mist and @total == old @total and @wind == old @wind
  claim @clouds.size <= old @clouds.size and @water_aloft() <= old @water_aloft()

  // Rain lands on the strip that's under the cloud it fell from, and nowhere else.
  claim every strip in 0..ring.strip_count {
    @landed[strip] == old @landed[strip] + drops_on(strip, old @clouds)
  }

  // Each cloud is where one of those that were there has drifted to, or been pulled by merging.
  claim every each in @clouds {
    is_near_any(each, old @clouds, old @clouds.size - @clouds.size)
  }

  claim if @clouds.size == old @clouds.size {
    every at, before in old @clouds { before.after_tick(@wind) == @clouds[at] }
  }

  // Clouds that haven't drifted into each other stay apart, even as another rains itself out.
  claim if cloud.are_apart(left_to_drift(old @clouds, @wind)) {
    @clouds == left_to_drift(old @clouds, @wind)
  }

  // Those that have drifted into each other merge where they balance, however many there are.
  claim merges.has_only_merged(left_to_drift(old @clouds, @wind), @clouds)

  // No storm can hang in the sky for ever, however the clouds merge.
  claim if old @has_storm() { 0 <= @most_stormy_ticks() < old @most_stormy_ticks() }

  var drifted = List<Cloud>()
  for at, each in @clouds {
    invariant @landed.size == ring.strip_count and drifted.size <= at
    invariant @landed.sum() >= old @landed.sum()
    invariant @landed.sum() + drifted.sum(cloud => cloud.water)
      == old @landed.sum() + @clouds[..at].sum(cloud => cloud.water)

    // The clouds so far have rained on their own strips, and gone no further than they may.
    invariant every strip in 0..ring.strip_count {
      @landed[strip] == old @landed[strip] + drops_on(strip, @clouds[..at])
    }

    invariant every moved in drifted { is_near_any(moved, @clouds, at - drifted.size) }
    invariant if drifted.size == at {
      every done in 0..at { @clouds[done].after_tick(@wind) == drifted[done] }
    }

    invariant if cloud.are_apart(left_to_drift(@clouds[..at], @wind)) {
      drifted == left_to_drift(@clouds[..at], @wind)
    }

    invariant merges.has_only_merged(left_to_drift(@clouds[..at], @wind), drifted)

    // Either a drop has landed, or the oldest storm is a tick nearer to its next.
    invariant @landed.sum() > old @landed.sum() or not @clouds[..at].any(it => it.is_dropping())
    invariant @landed.sum() > old @landed.sum()
      or cloud.oldest_storm_age(drifted)
        == cloud.oldest_storm_age(@clouds[..at])
          + (if @clouds[..at].any(it => it.stage() != :fair) { 1 } else { 0 })

    if each.is_dropping() { @landed[ring.strip_at(each.place)] += 1 }
    if each.after_tick(@wind) is some(moved) {
      proof merges.leave_a_later_cloud(left_to_drift(@clouds[..at], @wind), drifted, moved)
      cloud.gather(edit drifted, moved)
    }
  }

  @clouds = drifted
}

// A claim can't call `beat` or `advance`, which change the weather, so it calls these.
pub fn Weather.after_beat(take self, place: Place, height: Int) -> (Weather, Int) {
  water = @beat(place, height)
  (self, water)
}

pub fn Weather.after_tick(take self) -> Weather {
  @advance()
  self
}

pub fn Weather.draft_at(self, place: Place) -> Draft {
  // The air sinks under a raining cloud, and rises under any other that has settled.
  claim (result == :down) == any each in @clouds {
    each.is_over(place) and each.storm_age >= cloud.brewing_ticks
  }

  claim (result == :up) == any each in @clouds {
    each.is_over(place)
      and each.storm_age < cloud.brewing_ticks
      and each.age >= cloud.settling_ticks
  }

  @clouds.first_where(cloud => cloud.covers(place))?.draft() else :still
}

pub fn Weather.has_strong_updraft_at(self, place: Place) -> Bool {
  claim result == any each in @clouds { each.is_over(place) and each.has_strong_updraft() }

  @clouds.any(cloud => cloud.covers(place) and cloud.has_strong_updraft())
}

pub fn Weather.strong_updrafts(self) -> List<Cloud> {
  claim result == @clouds.filter(each => each.has_strong_updraft())

  @clouds.filter(cloud => cloud.has_strong_updraft())
}

pub fn Weather.has_storm(self) -> Bool { @clouds.any(cloud => cloud.stage() != :fair) }
