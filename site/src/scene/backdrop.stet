// The sky and the sea. `day` runs from 0 at dawn to 1 at dusk.
import browser
import math { pi, tau }
import ./camera { Camera, Point }
import ./color { hex, white }
import ./paint { Pen }
import ./space { Spot, scatter }
import ./terrain { sea_level }

const zenith = [hex(0x6f8fd2), hex(0x4a97de), hex(0x3f93e0), hex(0x5585cf), hex(0x39407f)]
const haze = [hex(0xffdcb8), hex(0xd6eef8), hex(0xd0edf9), hex(0xffe6b0), hex(0xffa370)]
const sunlight = [hex(0xffeee2), white, white, hex(0xfff3dc), hex(0xf3c9bd)]
const deep_water = hex(0x17607f)

// The horizon slides off the top of the canvas as the camera tips down toward the map.
fn horizon(camera: Camera) -> F64 {
  camera.shot.y - 1.2 * camera.shot.zoom * camera.pitch_sin / max(camera.pitch_cos, 0.05)
}

pub fn draw_sky(pen: Pen, camera: Camera, day: F64) {
  bottom = horizon(camera)
  if bottom <= 0.0 { return }
  sky = pen.create_linear_gradient(0, 0, 0, bottom)
  sky.add_color_stop(0, color.along(zenith, day).css())
  sky.add_color_stop(1, color.along(haze, day).css())
  pen.fill_style = sky
  pen.fill_rect(0, 0, camera.width, bottom + 1.0)

  // The sun crosses the sky once, so it's also the flight's clock.
  rise = 0.1 + 0.62 * (pi * day).sin()
  sun = Point { x: camera.width * (0.1 + 0.8 * day), y: bottom * (1.0 - rise) }
  paint.glow(pen, sun, 0.4 * camera.shot.zoom, hex(0xfff8e4), 0.6)
  paint.disc(pen, sun.x, sun.y, 0.055 * camera.shot.zoom, "#fffbea")
}

pub fn draw_sea(pen: Pen, camera: Camera, day: F64, seconds: F64) {
  top = horizon(camera)
  sea = pen.create_linear_gradient(0, top, 0, camera.height)
  sea.add_color_stop(0, color.along(haze, day).mix(hex(0x4aa3bf), 0.5).css())
  sea.add_color_stop(0.22, "#3692b0")
  sea.add_color_stop(1, deep_water.css())
  pen.fill_style = sea
  pen.fill_rect(0, top, camera.width, camera.height - top)
  for wave in 0..110 { draw_wave(pen, camera, wave, seconds) }
}

fn draw_wave(pen: Pen, camera: Camera, wave: Int, seconds: F64) {
  spot = space.polar(tau * scatter(wave), 1.55 + 1.1 * scatter(wave, b: 1), z: sea_level)
  middle = camera.project(spot)
  if middle.y < horizon(camera) + 4.0 { return }
  swell = (0.8 * seconds + F64(wave)).sin().abs()
  half = Point { x: 0.03 * swell * camera.scale_at(spot), y: 0.0 }
  paint.line(pen, [middle - half, middle + half], white.css(opacity: 0.22 * swell), 1.5)
}

pub fn draw_shallows(pen: Pen, camera: Camera, shore: [Spot], seconds: F64) {
  surf = 1.018 + 0.008 * (1.3 * seconds).sin()
  for (reach, fill) in [(1.14, "#52c2c238"), (1.07, "#74d8cc66"), (surf, "#f2fffbcc")] {
    outline = shore.map(spot => camera.project(Spot { ..spot * reach, z: sea_level }))
    paint.polygon(pen, outline, fill)
  }
}

// Warms everything that has been drawn so far, at dawn and at dusk.
pub fn tint(pen: Pen, camera: Camera, day: F64) {
  pen.global_composite_operation = :multiply
  pen.fill_style = color.along(sunlight, day).css()
  pen.fill_rect(0, 0, camera.width, camera.height)
  pen.global_composite_operation = :source_over
}
