// The harvest map. It's drawn over the island as seen from above, with a track in the margin for
// each circuit, a mark on it for each downstroke, and a drop on the land for each unit of rain.
import browser
import math { pi }
import ../rules/eyrie
import ../rules/flight { Beat, Flight }
import ../rules/ring
import ./camera { Camera, Point }
import ./guides
import ./paint { Pen }
import ./patches { Patch }
import ./space

// How far the map reaches from the island's center, as a multiple of the ring's radius.
pub const reach = 2.08

// The map's colors. Its key in report.css has them too, by the same names, so change both together.
const paper = "#f3e7cb"
const ink = "#4a3a28"
const water = "#1468d4"
const effort = "#d63d25"
const approach = "#cfa3ff"
const updraft = guides.violet

const first_track = 1.53
const track_gap = 0.1
const rim = 1.92
const drops_per_column = 6

pub fn draw_paper(pen: Pen, camera: Camera) {
  pen.fill_style = paper
  pen.fill_rect(0, 0, camera.width, camera.height)
}

pub fn draw_record(pen: Pen, camera: Camera, today: Flight) {
  for patch in patches.all_of(today.island) { draw_sector(pen, camera, patch) }
  for field in today.island.fields {
    draw_rim_label(pen, camera, field.name, F64((field.from + field.to) * ring.strip_length) / 2.0)
  }

  if today.goal == :eyrie { draw_way_home(pen, camera, today) }
  for circuit in 1..=flight.circuits { draw_track(pen, camera, today, circuit) }
  for beat in today.beats { draw_beat(pen, camera, beat) }
  for strip, units in today.weather.landed { draw_rain(pen, camera, strip, units) }
  draw_rim_label(pen, camera, "Start →", F64(today.island.nest))
}

fn track_radius(circuit: Int) -> F64 { first_track + track_gap * F64(circuit - 1) }

fn arc(camera: Camera, from: F64, length: F64, radius: F64) -> List<Point> {
  List.filled_by(97, step => {
    camera.project(space.on_ring(from + length * F64(step) / 96.0, radius: radius))
  })
}

// The color of a field or a wetland runs out through the tracks, so that beats line up with it.
fn draw_sector(pen: Pen, camera: Camera, patch: Patch) {
  fill = match patch.ground {
    :orchard => "#6bb05555"
    :hay => "#efc23a66"
    :lake | :marsh => "#5db4e044"
    :meadow | :crag | :village => return
  }

  paint.polygon(pen, patches.band(camera, patch.from, patch.to, first_track - 0.07, rim), fill)
}

// A closed outline around part of the last circuit's track.
fn on_last_track(camera: Camera, from: F64, length: F64, half_width: F64) -> List<Point> {
  radius = track_radius(flight.circuits)
  inner = arc(camera, from, length, radius - half_width)
  inner + arc(camera, from, length, radius + half_width).reversed() + [inner[0]]
}

// The approach is shaded, and each strong updraft is outlined for as far as it reached at dusk.
fn draw_way_home(pen: Pen, camera: Camera, today: Flight) {
  start = guides.approach_start(today.island)
  paint.polygon(pen, on_last_track(camera, start, F64(eyrie.approach_length), 0.048), approach)
  pen.set_line_dash([0.035 * camera.shot.zoom])
  for each in today.dusk_updrafts {
    (from, length) = (F64(each.place - each.radius()), F64(2 * each.radius()))
    paint.line(pen, on_last_track(camera, from, length, 0.075), updraft, 0.016 * camera.shot.zoom)
  }

  pen.set_line_dash([])
}

// A track is drawn as far as she flew it, and ends in a cross if she came down.
fn draw_track(pen: Pen, camera: Camera, today: Flight, circuit: Int) {
  (start, radius) = (F64(today.island.nest), track_radius(circuit))
  paint.line(pen, arc(camera, start, F64(ring.length), radius), "{ink}1c", 1.0)
  flown = today.distance - (circuit - 1) * ring.length
  if flown <= 0 { return }
  paint.line(pen, arc(camera, start, F64(min(flown, ring.length)), radius), "{ink}aa", 1.2)
  if today.status == :grounded and flown <= ring.length {
    end = camera.project(space.on_ring(F64(today.place), radius: radius))
    for slope in [-1.0, 1.0] {
      arm = Point { x: 1.0, y: slope } * (0.035 * camera.shot.zoom)
      paint.line(pen, [end - arm, end + arm], ink, 0.018 * camera.shot.zoom)
    }
  }
}

fn draw_beat(pen: Pen, camera: Camera, beat: Beat) {
  (place, radius) = (F64(beat.place), track_radius(flight.circuit_of(beat.tick)))
  if beat.water == 0 {
    ends = [-0.026, 0.026].map(side => camera.project(space.on_ring(place, radius: radius + side)))
    paint.line(pen, ends, effort, 0.016 * camera.shot.zoom)
    return
  }

  center = camera.project(space.on_ring(place, radius: radius))
  paint.disc(pen, center.x, center.y, 0.022 * F64(beat.water).sqrt() * camera.shot.zoom, water)
}

// Drops are stacked outward along their strip, and squeeze together if there are very many.
fn draw_rain(pen: Pen, camera: Camera, strip: Int, units: Int) {
  gap = 0.066 * min(F64(drops_per_column) / F64(max(units, 1)), 1.0)
  for unit in 0..units {
    radius = 1.0 + gap * (F64(unit) - F64(units - 1) / 2.0)
    center = camera.project(space.on_strip(F64(strip) + 0.5, radius))
    paint.drop(pen, center, 0.019 * camera.shot.zoom, water)
  }
}

// Words follow the rim, and are turned over on its upper half so that they can be read.
fn draw_rim_label(pen: Pen, camera: Camera, words: Str, place: F64) {
  center = camera.project(space.on_ring(place, radius: rim + 0.06))
  slant = (camera.turn - space.angle_of(place) + pi / 2.0).floor_mod(pi) - pi / 2.0
  paint.stamp(pen, center, 1.0, () => {
    pen.rotate(slant)
    paint.label(pen, words, Point { x: 0.0, y: 0.0 }, max(0.072 * camera.shot.zoom, 9.0), ink)
  })
}
