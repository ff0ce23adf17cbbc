// The bird in her place over the island, with the marks that show how high she is.
import browser
import ../rules/bird
import ../rules/flight { Flight }
import ../rules/outlook
import ./camera { Camera, Point }
import ./color { white }
import ./paint { Pen }
import ./plumage { Pose }
import ./space { Spot, ground_height }
import ./spire

const bird_size = 0.00088
const glide_ticks = 66

pub type Flyer {
  pub readonly place: F64,
  height: F64,
  wing: F64 = 0.0,
  feebleness: F64 = 0.0,
  tilt: F64 = 0.0,
  // How far she has left the ring for the eyrie, from 0 to 1.
  settled: F64 = 0.0,
}

pub fn Flyer.new(today: Flight) -> Flyer {
  Flyer { place: F64(today.place), height: F64(today.bird.height) }
}

fn is_airborne(today: Flight) -> Bool { today.status == :flying and today.ticks > 0 }

// Until the downstroke, the air that she's in is the best guess.
fn is_beat_feeble(today: Flight) -> Bool {
  if today.bird.wing < bird.downstroke_tick { return not today.air_at(today.place).has_lift }
  today.beats.last()?.is_feeble else false
}

// Screens are faster than the rules' ticks, so she's drawn `tick_share` of the way to the next one.
pub fn Flyer.follow(edit self, today: Flight, tick_share: F64, elapsed: F64) {
  if not is_airborne(today) {
    (@place, @wing, @feebleness, @tilt) = (F64(today.place), 1.5, 0.0, 0.35)
    share = space.easing(4.0, elapsed)
    if today.goal == :eyrie and today.status == :home {
      @settled += (1.0 - @settled) * share
    } else {
      @height += (ground_height(today.island, @place) - @height) * share
    }

    return
  }

  climb = F64(today.bird.climb)
  @place = F64(today.place) + F64(bird.speed) * tick_share
  height = F64(today.bird.height) + climb * tick_share
  @height = height.clamp(ground_height(today.island, @place), F64(bird.ceiling))
  @wing = if today.bird.wing == 0 { 0.0 } else { F64(today.bird.wing) + tick_share }
  feebleness = if is_beat_feeble(today) { 1.0 } else { 0.0 }
  @feebleness += (feebleness - @feebleness) * space.easing(30.0, elapsed)
  @tilt += ((climb / 330.0).clamp(-0.4, 0.4) - @tilt) * space.easing(7.0, elapsed)
}

fn Flyer.spot(self, today: Flight) -> Spot {
  on_ring = space.on_ring(@place, height: @height)
  on_ring + (spire.top(today.island) - on_ring) * @settled
}

fn Flyer.has_landed(self, today: Flight) -> Bool {
  @settled > 0.85
    or (not is_airborne(today) and @height < ground_height(today.island, @place) + 300.0)
}

fn Flyer.pose(self, today: Flight, seconds: F64) -> Pose {
  if @has_landed(today) { return plumage.standing(seconds, today.bird.plumes) }
  plumage.flying(@wing, @feebleness, @tilt, today.bird.plumes)
}

pub fn Flyer.draw(self, pen: Pen, camera: Camera, today: Flight, seconds: F64) {
  spot = @spot(today)
  pose = @pose(today, seconds)
  if is_airborne(today) {
    @draw_shadow(pen, camera, today)
    draw_glide_path(pen, camera, today)
  }

  scale = bird_size * camera.scale_at(spot)
  paint.stamp(pen, camera.project(spot), scale, () => plumage.draw(pen, pose, seconds))
  if is_airborne(today) and today.bird.strength < bird.full_strength {
    paint.stamp(pen, camera.project(spot), scale, () => draw_strength(pen, today.bird.strength))
  }
}

// The player's eyes are on the bird, so her strength is shown beside her too.
fn draw_strength(pen: Pen, strength: Int) {
  center = Point { x: 128.0, y: -104.0 }
  paint.disc(pen, center.x, center.y, 24.0, "#1c2450cc")
  stroke = if strength < 3 * bird.beat_cost { "#ff6a55" } else { "#ffc64a" }
  paint.dial(pen, center, 15.0, F64(strength) / F64(bird.full_strength), stroke, 8.0)
}

fn Flyer.draw_shadow(self, pen: Pen, camera: Camera, today: Flight) {
  below = space.on_ring(@place, height: ground_height(today.island, @place))
  (foot, scale) = (camera.project(below), camera.scale_at(below))
  paint.oval(pen, foot.x, foot.y, 0.06 * scale, 0.015 * scale, "#10203a40")
  breast = camera.project(space.on_ring(@place, height: @height))
  paint.line(pen, [foot, breast], white.css(opacity: 0.35), 1.0)
}

// A dotted line shows where a glide would take her, and turns red if it ends in a scrape.
fn draw_glide_path(pen: Pen, camera: Camera, today: Flight) {
  path = outlook.glide_path(today, glide_ticks)
  ends_badly = path.last()?.is_scrape else false
  for ahead, waypoint in path {
    is_dotted = waypoint.place % 400 == 0 and ahead > 8
    if not (is_dotted or waypoint.is_scrape) { continue }
    dot = camera.project(space.on_ring(F64(waypoint.place), height: F64(waypoint.height)))
    radius = if waypoint.is_scrape { 6.0 } else { 2.4 }
    paint.disc(pen, dot.x, dot.y, radius + 1.2, if ends_badly { "#fff" } else { "#1d2a4d66" })
    paint.disc(pen, dot.x, dot.y, radius, if ends_badly { "#e0241b" } else { "#fff" })
  }
}
