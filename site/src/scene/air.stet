// What's between the clouds and the ground: mist, drafts and rain.
import browser
import ../rules/cloud { Cloud }
import ../rules/eyrie { Goal }
import ../rules/flight { Flight }
import ../rules/island { Island }
import ../rules/ring
import ../rules/weather { enough_mist, mist_top }
import ./billow { Billow, base_height }
import ./camera { Camera, Point }
import ./color { hex, white }
import ./paint { Pen }
import ./space { scatter }

// Mist stands as high as a beat counts as low, and is gone once there's too little to lift.
pub fn draw_mist(pen: Pen, camera: Camera, strip: Int, units: Int, seconds: F64) {
  if units < enough_mist { return }
  for layer in 0..3 {
    sway = 0.2 * (0.7 * seconds + F64(3 * strip + layer)).sin()
    height = F64(mist_top) * (0.22 + 0.29 * F64(layer))
    spot = space.on_ring((F64(strip) + 0.5 + sway) * F64(ring.strip_length), height: height)
    opacity = 0.16 + 0.022 * F64(units)
    paint.glow(pen, camera.project(spot), 0.085 * camera.scale_at(spot), hex(0xeafaff), opacity)
  }

  for mote in 0..units / 2 {
    rise = (0.12 * seconds + scatter(strip, b: mote)).floor_mod(1.0)
    place = (F64(strip) + scatter(mote, b: strip)) * F64(ring.strip_length)
    spot = space.on_ring(place, height: rise * F64(mist_top))
    center = camera.project(spot)
    paint.disc(pen, center.x, center.y, 0.003 * camera.scale_at(spot), white.css(opacity: 0.85))
  }
}

pub fn draw_beneath(
  pen: Pen,
  camera: Camera,
  today: Flight,
  billow: Billow,
  seconds: F64,
  has_lightning: Bool,
) {
  if billow.is_gone { return }
  ground = space.ground_height(today.island, billow.place)
  below = space.on_ring(billow.place, height: ground)
  (foot, reach) = (camera.project(below), 0.75 * billow.size() * camera.scale_at(below))
  if ground == 0.0 {
    paint.oval(pen, foot.x, foot.y, reach, reach * camera.pitch_sin, "#1b255426")
  }

  match billow.cloud.draft() {
    :still => return
    :up => draw_draft(pen, camera, today, billow, 0.3 * seconds, 1.0)
    :down => {
      draw_rain(pen, camera, billow.place, ground, seconds)
      if has_lightning { draw_lightning(pen, camera, billow, seconds) }
      draw_draft(pen, camera, today, billow, -0.7 * seconds, -1.0)
    }
  }
}

// A small cloud's updraft doesn't reach into thin air.
fn draft_top(goal: Goal, above: Cloud) -> F64 {
  is_weak = above.draft() == :up and not above.has_strong_updraft()
  if goal == :eyrie and is_weak { F64(eyrie.thin_air) } else { base_height }
}

// Columns of arrowheads span the cloud, as its draft does. `direction` is 1 for up and -1 for down.
fn draw_draft(pen: Pen, camera: Camera, today: Flight, billow: Billow, flow: F64, direction: F64) {
  (fill, edge) = if direction > 0.0 { ("#fff0a8", "#9a6a1440") } else { ("#b9ccff", "#232a5c") }
  top = draft_top(today.goal, billow.cloud)
  for column in 0..4 {
    place = billow.place + billow.radius * (F64(column) - 1.5) * 0.58
    ground = space.ground_height(today.island, place)
    for arrow in 0..3 {
      share = (flow + F64(arrow) / 3.0 + F64(column % 2) / 6.0).floor_mod(1.0)
      spot = space.on_ring(place, height: ground + (top - ground) * share)
      (tip, size) = (camera.project(spot), 0.017 * camera.scale_at(spot))
      (left, right) =
        (Point { x: -size, y: direction * size }, Point { x: size, y: direction * size })
      paint.faded(pen, 6.0 * share * (1.0 - share), () => {
        paint.line(pen, [tip + left, tip, tip + right], edge, 0.6 * size)
        paint.line(pen, [tip + left, tip, tip + right], fill, 0.3 * size)
      })
    }
  }
}

// Rain is drawn as a narrow shaft, because it lands only under the cloud's middle.
fn draw_rain(pen: Pen, camera: Camera, place: F64, ground: F64, seconds: F64) {
  below = space.on_ring(place, height: ground)
  (foot, top) = (camera.project(below), camera.project(space.on_ring(place, height: base_height)))
  scale = camera.scale_at(below)
  half = Point { x: 0.055 * scale, y: 0.0 }
  paint.polygon(pen, [top - half * 1.5, top + half * 1.5, foot + half, foot - half], "#4a63a34d")
  for streak in 0..34 {
    across = half * (2.0 * scatter(streak) - 1.0)
    (from, fall) = (top + across * 1.5, foot - top - across * 0.5)
    share = 0.92 * (1.5 * seconds + scatter(streak, b: 1)).floor_mod(1.0)
    paint.line(pen, [from + fall * share, from + fall * (share + 0.08)], "#d8f0ffcc", scale / 380.0)
  }

  for splash in 0..5 {
    age = (2.0 * seconds + F64(splash) / 5.0).floor_mod(1.0)
    (x, radius) = (foot.x + half.x * (2.0 * scatter(splash, b: 2) - 1.0), 0.025 * scale * age)
    paint.oval(pen, x, foot.y, radius, 0.35 * radius, white.css(opacity: 0.7 * (1.0 - age)))
  }
}

// A storm throws a short bolt every few seconds. It's only for show.
fn draw_lightning(pen: Pen, camera: Camera, billow: Billow, seconds: F64) {
  turns = seconds / 3.5 + scatter(billow.cloud.id)
  (strike, age) = (turns.to_int_clamped(), turns.floor_mod(1.0) / 0.09)
  side = billow.radius * (if strike % 2 == 0 { 0.45 } else { -0.45 })
  paint.faded(pen, 1.0 - age, () => {
    bolt = List.filled_by(7, joint => {
      place = billow.place + side + 700.0 * (scatter(strike, b: joint) - 0.5)
      camera.project(space.on_ring(place, height: base_height - 650.0 * F64(joint)))
    })

    paint.glow(pen, bolt[1], 0.22 * camera.scale_at(billow.base()), hex(0xfff6c8), 0.6)
    paint.line(pen, bolt, "#fffbe0", 3.0)
  })
}

// The forecast is drawn as a stack of drops on each strip, one for each unit that's going to land.
pub fn draw_due_rain(pen: Pen, camera: Camera, island: Island, strip: Int, units: Int) {
  place = (F64(strip) + 0.5) * F64(ring.strip_length)
  spot = space.on_ring(place, height: space.ground_height(island, place))
  (foot, radius) = (camera.project(spot), 0.0075 * camera.scale_at(spot))
  fill = match island.grounds[strip] {
    :orchard => "#1f8fff"
    :hay => "#e0241b"
    else => "#7f8ea8"
  }

  for unit in 0..units {
    offset = Point { x: 2.5 * F64(unit % 3 - 1), y: -1.0 - 3.2 * F64(unit / 3) }
    paint.drop(pen, foot + offset * radius, radius, fill)
  }
}

test "in a flight for the eyrie, only a small cloud's rising marks stop at thin air" {
  small = Cloud { id: 0, place: 0, water: 6, age: 600 }
  clouds = [small, Cloud { ..small, water: 8 }, Cloud { ..small, storm_age: 540 }]
  expect clouds.map(each => draft_top(:eyrie, each)) == [6000.0, base_height, base_height]
  expect draft_top(:nest, small) == base_height
}
