// What she leaves behind for a moment: the vapor of each downstroke, and a plume for each scrape.
import browser
import math { pi }
import ../rules/bird
import ../rules/flight { Beat, Flight }
import ./billow { base_height }
import ./camera { Camera, Point }
import ./color { hex, white }
import ./paint { Pen }
import ./space { scatter }

const beat_ticks_shown = 36.0

pub fn draw(pen: Pen, camera: Camera, today: Flight, tick_share: F64) {
  for beat in reverse today.beats {
    age = (F64(today.ticks - beat.tick) + tick_share) / beat_ticks_shown
    if age >= 1.0 { break }
    if beat.is_feeble {
      draw_fizzle(pen, camera, beat, age)
    } else {
      draw_gust(pen, camera, beat, age)
    }

    if beat.water > 0 { draw_vapor(pen, camera, beat, age) }
  }

  if today.status == :flying and today.bird.scramble > 0 { draw_scrape(pen, camera, today) }
}

// A downstroke that lifts her pushes a ring of air down, whether or not it lifts any water.
fn draw_gust(pen: Pen, camera: Camera, beat: Beat, age: F64) {
  spot = space.on_ring(F64(beat.place), height: max(F64(beat.height) - 1500.0 * age.sqrt(), 0.0))
  (center, radius) = (camera.project(spot), (0.03 + 0.08 * age.sqrt()) * camera.scale_at(spot))
  pen.begin_path()
  pen.ellipse(center.x, center.y, radius, 0.28 * radius, 0, 0, pi)
  pen.stroke_style = white.css(opacity: 0.7 * (1.0 - age).powi(2))
  pen.line_width = 2.5
  pen.stroke()
}

// A feeble one leaves a few gray wisps, which go nowhere, and says so.
fn draw_fizzle(pen: Pen, camera: Camera, beat: Beat, age: F64) {
  for wisp in 0..3 {
    place = F64(beat.place) + F64(wisp - 1) * (150.0 + 150.0 * age)
    spot =
      space.on_ring(place, height: F64(beat.height) - 500.0 - 200.0 * scatter(wisp, b: beat.tick))
    (center, radius) = (camera.project(spot), 0.009 * camera.scale_at(spot))
    paint.disc(pen, center.x, center.y, radius, hex(0xb9bfcc).css(opacity: 1.0 - age))
  }

  above = camera.project(space.on_ring(F64(beat.place) - 500.0, height: F64(beat.height) + 900.0))
  paint.faded(pen, 2.0 * (1.0 - age), () => {
    paint.label(pen, "no lift", above, 11.0, "#e4e7ee", outline: "#565d70")
  })
}

// Vapor spirals up from the water to the clouds.
fn draw_vapor(pen: Pen, camera: Camera, beat: Beat, age: F64) {
  for wisp in 0..6 * beat.water {
    rise = (1.7 * age - 0.7 * scatter(wisp, b: beat.tick)).clamp(0.0, 1.0)
    swirl = (8.0 * rise + 2.0 * F64(wisp % 3)).sin() * (150.0 + 330.0 * rise)
    spot = space.on_ring(F64(beat.place) + swirl - 500.0 * rise, height: rise * base_height)
    (center, radius) = (camera.project(spot), (0.008 + 0.022 * rise) * camera.scale_at(spot))
    paint.disc(pen, center.x, center.y, radius, white.css(opacity: 0.7 * (pi * rise).sin()))
  }

  over_water = camera.project(space.on_ring(F64(beat.place), height: 900.0 * age))
  size = 12.0 + 3.0 * F64(beat.water)
  paint.faded(pen, 3.0 * (1.0 - age), () => {
    paint.label(pen, "+{beat.water}", over_water, size, "#fff", outline: "#1b6fb5")
  })
}

fn draw_scrape(pen: Pen, camera: Camera, today: Flight) {
  ticks_since = bird.scramble_ticks - today.bird.scramble
  age = F64(ticks_since) / F64(bird.scramble_ticks)
  place = F64(today.place - ticks_since * bird.speed)
  spot = space.on_ring(place, height: space.ground_height(today.island, place))
  (center, scale) = (camera.project(spot), camera.scale_at(spot))
  paint.glow(pen, center, (0.08 + 0.12 * age) * scale, hex(0xfff0d0), 1.0 - age)
  for feather in 0..9 {
    angle = -pi * (F64(feather) + 0.5) / 9.0
    heading = Point { x: angle.cos(), y: angle.sin() }
    root = center + heading * (scale * age.sqrt() * (0.1 + 0.1 * scatter(feather)))
    stroke = hex(if feather % 2 == 0 { 0xe8452c } else { 0xffc64a }).css(opacity: 1.0 - age * age)
    paint.line(pen, [root, root + heading * (0.022 * scale)], stroke, 0.009 * scale)
  }
}
