// The bird flies at one speed, so all that the player controls is her height. Beating costs
// strength, and gliding gives it back.
import ./cloud { Draft }
import ./island { Elevation }

pub const speed = 100
pub const ceiling = 9000

pub const beat_cost = 60
pub const full_strength = 10 * beat_cost
pub const all_plumes = 3

// A wingbeat lasts this many ticks. She lifts her wings first, and then brings them down.
pub const beat_ticks = 15
pub const downstroke_tick = 3

const downstroke_lift = 230
const bounce = 300

// After a scrape she has this long to get clear, so that one crag costs only one plume.
pub const scramble_ticks = 45

pub type Height = Int where 0 <= it <= ceiling

// The draft that she meets in a tick, and whether a downstroke would lift her.
pub data Air { draft: Draft, has_lift: Bool = true }

// The rate of climb that she eases toward while she glides.
table glide_climb(draft: Draft) -> Int {
  :still => -36
  :up    => 30
  :down  => -105
}

// The strength that a tick of gliding gives back.
table rest(draft: Draft) -> Int {
  :still => 3
  :up    => 6
  :down  => 0
}

pub type Bird {
  pub readonly height: Height,
  pub readonly climb: Int = 0,
  pub readonly strength: Int = full_strength,
  pub readonly plumes: Int = all_plumes,
  // How many ticks she is into a wingbeat. It's 0 between beats.
  pub readonly wing: Int = 0,
  pub readonly scramble: Int = 0,
}
  claim 0 <= @strength <= full_strength and 0 <= @plumes <= all_plumes
  claim 0 <= @wing < beat_ticks

pub fn Bird.leaving(nest: Elevation) -> Bird { Bird { height: nest } }

pub fn Bird.can_begin_beat(self) -> Bool { @wing == 0 and @strength >= beat_cost }
pub fn Bird.is_on_downstroke(self) -> Bool { @wing == downstroke_tick }

// Flies for a tick, and ends up over ground of this elevation.
pub fn Bird.fly(edit self, wants_beat: Bool, air: Air, ground: Elevation) {
  claim @height >= ground

  // A beat begins only when it's asked for, and it's always paid for.
  claim (@wing == 1) == (wants_beat and old @wing == 0 and old @strength >= beat_cost)
  claim if @wing == 1 { @strength == old @strength - beat_cost } else { @strength >= old @strength }

  // Once it has begun, nothing stops it short of its downstroke.
  claim if old @wing > 0 { @wing == (old @wing + 1) % beat_ticks }

  claim @plumes == old @plumes or (@plumes == old @plumes - 1 and @height == ground)

  // A plume is lost just when she hits the ground and isn't still scrambling from the last scrape.
  spec lift = if old @wing + 1 == downstroke_tick and air.has_lift { downstroke_lift } else { 0 }
  spec free_climb = old @climb + (glide_climb(air.draft) - old @climb) / 7 + lift
  spec is_scrape = old @height + free_climb < ground and old @scramble <= 1
  claim @height == min(max(old @height + free_climb, ground), ceiling)
  claim @plumes == (if is_scrape { max(old @plumes - 1, 0) } else { old @plumes })
  claim @scramble == (if is_scrape { scramble_ticks } else { max(old @scramble - 1, 0) })

  @move_wings(wants_beat, air.draft)
  @climb += (glide_climb(air.draft) - @climb) / 7
  if @is_on_downstroke() and air.has_lift { @climb += downstroke_lift }
  @scramble = max(@scramble - 1, 0)
  if @height + @climb < ground { @scrape(ground) } else { @height = min(@height + @climb, ceiling) }
}

// A claim can't call `fly`, which changes her, so it calls this.
pub fn Bird.after_tick(take self, wants_beat: Bool, air: Air, ground: Elevation) -> Bird {
  @fly(wants_beat, air, ground)
  self
}

// A beat that has begun is always finished, so a tap of the key is one whole beat.
fn Bird.move_wings(edit self, wants_beat: Bool, draft: Draft) {
  if @wing > 0 {
    @wing = (@wing + 1) % beat_ticks
  } else if wants_beat and @can_begin_beat() {
    @wing = 1
    @strength -= beat_cost
  } else {
    @strength = min(@strength + rest(draft), full_strength)
  }
}

fn Bird.scrape(edit self, ground: Elevation) {
  @height = ground
  @climb = bounce
  if @scramble > 0 { return }
  @plumes = max(@plumes - 1, 0)
  @scramble = scramble_ticks
}
