// A cloud as it's drawn. The rules change a cloud in a single tick, and its billow swells and
// slides after it.
import math { tau }
import page { Rect }
import ../rules/cloud { Cloud }
import ../rules/ring
import ./camera { Camera, Point }
import ./color { hex }
import ./paint { Pen }
import ./space { Spot, scatter }

// The height of every cloud's base, which is a little above the highest that she can fly.
pub const base_height = 10300.0

// A badge that's kept in sight stays this many pixels from whatever would hide it.
const badge_margin = 6.0
const badge_radius = 18.0

const lit = [hex(0xffffff), hex(0xdfe4f0), hex(0x8d97b8)]
const shaded = [hex(0xd5e2f2), hex(0x8d98b8), hex(0x434b70)]

pub type Billow {
  pub readonly cloud: Cloud,
  pub readonly place: F64,
  pub readonly radius: F64 = 0.0,
  // From 0 for a fair cloud to 1 for one that's raining.
  gloom: F64 = 0.0,
  pub readonly is_gone: Bool = false,
}

// Moves each billow toward its cloud. One whose cloud has merged or rained out shrinks away.
pub fn follow(edit billows: List<Billow>, clouds: [Cloud], elapsed: F64) {
  for each in clouds {
    if billows.any(billow => billow.cloud.id == each.id) { continue }
    billows.push(Billow { cloud: each, place: F64(each.place) })
  }

  for edit billow in billows {
    billow.follow(clouds.first_where(each => each.id == billow.cloud.id), elapsed)
  }

  billows.retain(billow => not billow.is_gone or billow.radius > 100.0)
}

fn Billow.follow(edit self, latest: Cloud?, elapsed: F64) {
  @is_gone = latest is none
  @cloud = latest else @cloud
  share = space.easing(5.0, elapsed)
  @place += F64(ring.offset(ring.wrap(@place.to_int_clamped()), @cloud.place)) * share
  @radius += ((if @is_gone { 0.0 } else { F64(@cloud.radius()) }) - @radius) * share
  gloom = if @cloud.stage() == :fair { 0.0 } else { 0.45 + 0.55 * @ripeness() }
  @gloom += (gloom - @gloom) * share
}

fn Billow.ripeness(self) -> F64 { min(F64(@cloud.storm_age) / F64(cloud.brewing_ticks), 1.0) }

pub fn Billow.base(self) -> Spot { space.on_ring(@place, height: base_height) }

// Its radius as a share of the ring's.
pub fn Billow.size(self) -> F64 { space.angle_of(@radius) }

// A cloud is tiers of puffs. A storm piles them higher, and is darkest underneath.
pub fn Billow.draw(self, pen: Pen, camera: Camera, seconds: F64) {
  for tier, count in [2, 4, 9] {
    level = F64(2 - tier)
    var puffs = List.filled_by(count, puff => @puff(level, puff, count, seconds))
    puffs.sort_by(((spot, _)) => camera.forwardness(spot))
    gloom = @gloom * (1.0 - 0.2 * level)
    (light, shade) = (color.along(lit, gloom), color.along(shaded, gloom))
    for (spot, size) in puffs {
      (center, radius) = (camera.project(spot), size * camera.scale_at(spot))
      squash = if level == 0.0 { 0.68 } else { 0.92 }
      paint.oval(pen, center.x, center.y, radius, radius * squash, shade.css())
      (x, y) = (center.x - 0.08 * radius, center.y - 0.17 * radius * squash)
      paint.oval(pen, x, y, 0.86 * radius, 0.8 * radius * squash, light.css())
    }
  }
}

// The center and radius of one puff. Puffs circle the cloud's middle, so it's round from any side.
fn Billow.puff(self, level: F64, puff: Int, count: Int, seconds: F64) -> (Spot, F64) {
  variety = scatter(@cloud.id, b: 16 * count + puff)
  angle = tau * (F64(puff) + 0.6 * variety) / F64(count)
  spread = 0.66 - 0.24 * level
  height = @size() * (0.12 + level * (0.2 + 0.13 * @gloom))
  center = space.on_ring(
    @place + @radius * spread * angle.cos(),
    height: base_height + height / space.height_scale,
    radius: 1.0 + 0.6 * @size() * spread * angle.sin(),
  )
  (center, @size() * (0.32 + 0.12 * variety + 0.02 * (seconds + 9.0 * variety).sin()))
}

fn Billow.badge_spot(self) -> Spot { @base() + Spot { x: 0.0, y: 0.0, z: 0.3 * @size() } }

fn Billow.badge_scale(self, camera: Camera) -> F64 {
  (camera.scale_at(@badge_spot()) / 560.0).clamp(0.72, 1.2)
}

pub fn Billow.badge_center(self, camera: Camera) -> Point { camera.project(@badge_spot()) }

// Where the badge can be read: on the screen, and below any of `covers`, which hang from its top.
pub fn Billow.badge_center_in_sight(self, camera: Camera, covers: [Rect]) -> Point {
  (center, room) = (@badge_center(camera), badge_radius * @badge_scale(camera) + badge_margin)
  x = max(room, min(center.x, camera.width - room))
  var y = max(room, center.y)
  for box in covers {
    if box.x - room < x < box.x + box.width + room { y = max(y, box.y + box.height + room) }
  }

  Point { x, y }
}

// The badge gives the cloud's water. Its rim fills as a fair cloud nears the size of a storm, and
// fills again in gold as the storm brews.
pub fn Billow.draw_badge(self, pen: Pen, camera: Camera, center: Point) {
  if @is_gone { return }
  (share, rim) = match @cloud.stage() {
    :fair => (F64(@cloud.water) / F64(cloud.storm_water), "#ffffff")
    :brewing => (@ripeness(), "#ffc64a")
    :raining => (1.0, "#6fd3ff")
  }

  paint.stamp(pen, center, @badge_scale(camera), () => {
    paint.disc(pen, 0.0, 0.0, badge_radius, "#27305c")
    paint.dial(pen, Point { x: 0.0, y: 0.0 }, 14.5, share, rim, 3.0)
    paint.label(pen, "{@cloud.water}", Point { x: 0.0, y: 0.5 }, 15.0, "#fff")
  })
}

test "a billow takes the short way when its cloud drifts past the ring's start" {
  var billows = List<Billow>()
  follow(edit billows, [Cloud { id: 1, place: 71900, water: 5 }], 10.0)
  follow(edit billows, [Cloud { id: 1, place: 100, water: 5 }], 0.1)
  expect 71900.0 < billows[0].place < 72100.0
  follow(edit billows, [], 10.0)
  expect billows.is_empty()
}
