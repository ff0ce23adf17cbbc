// A flight is one day on an island. Nothing in it is random, so the same presses give the same day.
import ./bird { Air, Bird }
import ./cloud { Cloud }
import ./eyrie { Goal }
import ./island { Island }
import ./ring { Place }
import ./weather { Weather }

pub const ticks_per_second = 30
pub const circuits = 4
pub const circuit_ticks = ring.length / bird.speed
pub const dusk = circuits * circuit_ticks

// The first tick that she ends in the approach.
pub const approach_tick = dusk - eyrie.approach_length / bird.speed

// She's `short` if she has flown all day for the eyrie, and finished too low for it.
pub type Status = flying | home | short | grounded

// A downstroke, and the water that it lifted. A feeble one gave her no lift.
pub data Beat { tick: Int, place: Place, height: Int, water: Int, is_feeble: Bool }

// The circuit that this tick belongs to. Ticks and circuits are both counted from 1, and a tick
// that ends over the nest belongs to the circuit that it ends.
pub fn circuit_of(tick: Int) -> Int {
  claim if tick > 0 {
    (result - 1) * ring.length < tick * bird.speed <= result * ring.length
  }

  tick.ceil_div(circuit_ticks)
}

pub type Flight {
  pub readonly island: Island,
  pub readonly goal: Goal,
  pub readonly weather: Weather,
  pub readonly bird: Bird,
  pub readonly place: Place,
  // How far she has flown. The ticks go on after she lands, and this doesn't.
  pub readonly distance: Int = 0,
  pub readonly ticks: Int = 0,
  pub readonly status: Status = :flying,
  pub readonly beats: List<Beat> = [],
  // Whether she has been under a strong updraft in the approach, at any height.
  pub readonly has_met_updraft: Bool = false,
  // The clouds that had a strong updraft at dusk. They may drift on after that.
  pub readonly dusk_updrafts: List<Cloud> = [],
}
  // Flapping over dry ground never makes a cloud.
  claim every beat in @beats {
    beat.water == 0 or not @island.ground_at(beat.place).is_dry()
  }
  claim every strip in 0..ring.strip_count {
    if @island.grounds[strip].is_dry() { @weather.mist[strip] == 0 }
  }
  // Every unit that's in a cloud or has landed was lifted by one of her downstrokes.
  claim @weather.water_aloft() + @weather.landed.sum() == @beats.sum(beat => beat.water)
  // The map marks each beat at a place that she has flown over, and on the right circuit.
  claim every beat in @beats {
    0 < beat.tick * bird.speed <= @distance
      and beat.place == (@island.nest + beat.tick * bird.speed) % ring.length
  }
  claim @distance <= @ticks * bird.speed
  // She is never inside the ground.
  claim @bird.height >= @island.elevation_at(@place)
  // She finishes just when she has flown all four circuits, which bring her back to the nest.
  claim @distance >= 0 and @place == (@island.nest + @distance) % ring.length
  claim (@status is :home | :short) == (@distance == 4 * ring.length)
  claim if @status is :home | :short { @place == @island.nest and @ticks >= dusk }
  // She is then home, unless she's flying for the eyrie and is below it.
  claim if @status is :home | :short {
    (@status == :short) == (@goal == :eyrie and @bird.height < 7600)
  }
  // Short of the nest, she flies on for just as long as she has a plume.
  claim if @status == :flying {
    @bird.plumes > 0 and @ticks < dusk and @distance == @ticks * bird.speed
  }
  claim if @status == :grounded { @bird.plumes == 0 and @distance < 4 * ring.length }

pub fn Flight.new(island: Island, goal: Goal = :nest) -> Flight {
  claim result.island == island and result.goal == goal
  claim result.ticks == 0 and result.beats.is_empty() and not result.has_met_updraft
  claim result.status == :flying and result.bird.plumes == 3
  claim result.weather == Weather.at_dawn(island)

  bird = Bird.leaving(island.elevation_at(island.nest))
  Flight { island, goal, weather: Weather.at_dawn(island), bird, place: island.nest }
}

pub fn Flight.is_in_thin_air(self) -> Bool { @goal == :eyrie and @bird.height >= eyrie.thin_air }

// The air that she would meet at this place, in a tick that she began at her present height.
pub fn Flight.air_at(self, place: Place) -> Air {
  spec usual = @weather.draft_at(place)
  claim if @goal == :nest or @bird.height < 6000 { result == Air { draft: usual, has_lift: true } }

  // In thin air, nothing lifts her but the updraft of a cloud of 8 or more.
  claim if @goal == :eyrie and @bird.height >= 6000 {
    is_strong = usual == :up
      and any each in @weather.clouds { each.is_over(place) and each.water >= 8 }
    result.has_lift == is_strong
      and (result.draft == :up) == is_strong
      and (result.draft == :down) == (usual == :down)
  }

  draft = @weather.draft_at(place)
  if not @is_in_thin_air() or @weather.has_strong_updraft_at(place) { return Air { draft } }
  Air { draft: if draft == :down { :down } else { :still }, has_lift: false }
}

// The weather goes on when she's no longer flying, until the day is over.
pub fn Flight.advance(edit self, wants_beat: Bool) {
  claim if old @status != :flying { @beats == old @beats and @status == old @status }
  claim if old @status != :flying { @bird == old @bird and @distance == old @distance }
  claim @island == old @island and @goal == old @goal

  // She answers the player's key, in the air and over the ground of the place that she has reached.
  claim if old @status == :flying {
    @distance == old @distance + bird.speed
      and @bird == (old @bird).after_tick(
        wants_beat,
        (old self).air_at(@place),
        @island.elevation_at(@place),
      )
  }

  // Every downstroke reaches the weather once, from where she is, and goes on the record with what
  // it lifted. Nothing else that she does touches either.
  spec is_downstroke = old @status == :flying and old @bird.wing + 1 == bird.downstroke_tick
  claim if is_downstroke {
    (stirred, water) = (old @weather).after_beat(@place, @bird.height)
    is_feeble = not (old self).air_at(@place).has_lift
    beat = Beat { tick: @ticks, place: @place, height: @bird.height, water, is_feeble }
    @weather == stirred.after_tick() and @beats == old @beats + [beat]
  }

  claim if not is_downstroke and not old @is_over() {
    @weather == (old @weather).after_tick() and @beats == old @beats
  }

  // The approach is the last six strips that she flies, both ends included.
  claim if old @status == :flying and @distance >= 4 * ring.length - 6000 {
    @has_met_updraft == (old @has_met_updraft or (old @weather).has_strong_updraft_at(@place))
  } else {
    @has_met_updraft == old @has_met_updraft
  }

  claim @dusk_updrafts
    == (if old @ticks + 1 == dusk { @weather.strong_updrafts() } else { old @dusk_updrafts })

  claim if not old @is_over() { (@fresh_beat() is not none) == is_downstroke }
  claim if old @is_over() { identical(self, old self) } else { @ticks == old @ticks + 1 }

  if @is_over() { return }
  if @status == :flying { @fly(wants_beat) } else { @ticks += 1 }
  @weather.advance()
  if @ticks == dusk { @dusk_updrafts = @weather.strong_updrafts() }
}

// A claim can't call `advance`, which changes the flight, so it calls this.
pub fn Flight.after_tick(take self, wants_beat: Bool) -> Flight {
  @advance(wants_beat)
  self
}

fn Flight.fly(edit self, wants_beat: Bool) {
  proved require @status == :flying

  ahead = ring.wrap(@place + bird.speed)
  air = @air_at(ahead)
  @ticks += 1
  @place = ahead
  @distance += bird.speed
  if @ticks >= approach_tick and @weather.has_strong_updraft_at(@place) { @has_met_updraft = true }
  @bird.fly(wants_beat, air, @island.elevation_at(@place))
  if @bird.is_on_downstroke() {
    water = @weather.beat(@place, @bird.height)
    is_feeble = not air.has_lift
    @beats.push(Beat { tick: @ticks, place: @place, height: @bird.height, water, is_feeble })
  }

  // The nest itself is safe to land on, however hard she comes in.
  if @ticks >= dusk {
    @status = if @goal == :eyrie and @bird.height < eyrie.height { :short } else { :home }
  } else if @bird.plumes == 0 {
    @status = :grounded
  }
}

// Storms that are left at dusk rain themselves out overnight. Fair clouds keep their water.
pub fn Flight.is_over(self) -> Bool { @ticks >= dusk and not @weather.has_storm() }

// This is here to be proved, for any flight so far and any ticks in which the key is held.
pub fn the_day_always_ends(take today: Flight, held_ticks: Set<Int>) -> Flight {
  claim terminates
  claim result.status != :flying and result.ticks >= dusk
  claim every each in result.weather.clouds { each.water < 10 and each.storm_age == 0 }

  while not today.is_over() {
    decreases (max(dusk - today.ticks, 0), today.weather.most_stormy_ticks())

    today.advance(held_ticks.has(today.ticks))
  }

  today
}

// The downstroke that she made in the latest tick, if she made one.
pub fn Flight.fresh_beat(self) -> Beat? {
  beat = try @beats.last()
  if beat.tick == @ticks { beat } else { none }
}

// The cloud that has the water she last lifted, for a second after the beat. The weather keeps that
// one last, through any merges, and it can't rain itself out so soon.
pub fn Flight.fed_cloud(self) -> Cloud? {
  beat = try @beats.last_where(it => it.water > 0)
  if @ticks - beat.tick <= ticks_per_second { @weather.clouds.last() } else { none }
}

// The circuit of the latest tick that she flew, or the first if she has flown none.
pub fn Flight.circuit(self) -> Int {
  claim 1 <= result <= 4 and @distance <= result * ring.length
  claim result == 1 or @distance > (result - 1) * ring.length

  max(@distance.ceil_div(ring.length), 1)
}
