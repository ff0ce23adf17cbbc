// The marks in the sky that she steers by, when she's flying for the eyrie.
import browser
import math { tau }
import ../rules/cloud { Cloud }
import ../rules/eyrie
import ../rules/island { Island }
import ../rules/ring
import ./billow { base_height }
import ./camera { Camera, Point }
import ./paint { Pen }
import ./space { Spot }

const thin_ink = "#8ff3ff"
const thin_edge = "#123a66"

// All that's about her way home is in violet, which nothing else is. This one is also
// `updraft`, among the map's colors in chart.stet and report.css.
pub const violet = "#8a2be2"
const pale_violet = "#f3e3ff"
const approach_curtain = "#b06cff38"

// The shape of a cloud that reaches 100 each way.
const silhouette = "M-74 14C-112 14-108-32-70-32C-68-62-34-68-20-54C-4-84 44-76 46-44"
  + "C66-54 82-42 82-28C108-22 106 14 76 14Z"

fn at(camera: Camera, place: F64, height: F64) -> Point {
  camera.project(space.on_ring(place, height: height))
}

fn name_size(camera: Camera) -> F64 { (0.036 * camera.shot.zoom).clamp(10.0, 16.0) }

fn draw_name(pen: Pen, camera: Camera, name: Str, foot: Point, fill: Str, outline: Str) {
  size = name_size(camera)
  paint.label(pen, name, Point { ..foot, y: foot.y - 0.8 * size }, size, fill, outline: outline)
}

// A dashed line runs around the near side of the ring, where she is, and fades toward its ends.
pub fn draw_thin_air(pen: Pen, camera: Camera) {
  (height, width) = (F64(eyrie.thin_air), max(camera.shot.zoom / 170.0, 1.5))
  for strip in 0..ring.strip_count {
    start = F64(strip * ring.strip_length)
    dash = [start + 150.0, start + 850.0].map(place => at(camera, place, height))
    paint.faded(pen, 2.5 * camera.forwardness(space.on_ring(start)) - 0.75, () => {
      paint.line(pen, dash, "{thin_edge}66", width + 2.0)
      paint.line(pen, dash, thin_ink, width)
    })
  }

  ahead = camera.turn / tau * F64(ring.length) + 4200.0
  draw_name(pen, camera, "Thin air", at(camera, ahead, height), thin_ink, thin_edge)
}

pub fn approach_start(island: Island) -> F64 { F64(island.nest - eyrie.approach_length) }

pub fn approach_middle(island: Island) -> Spot {
  space.on_ring(approach_start(island) + F64(eyrie.approach_length) / 2.0)
}

// The approach is a sheer curtain, from the ground up to the height of the eyrie.
pub fn draw_approach(pen: Pen, camera: Camera, island: Island) {
  places = List.filled_by(eyrie.approach_length / ring.strip_length + 1, strip => {
    approach_start(island) + F64(strip * ring.strip_length)
  })

  top = places.map(place => at(camera, place, F64(eyrie.height)))
  hem = places.map(place => at(camera, place, space.ground_height(island, place)))
  paint.polygon(pen, top + hem.reversed(), approach_curtain)
  (frame, width) = ([hem[0]] + top + [hem[hem.size - 1]], max(camera.shot.zoom / 170.0, 1.5))
  paint.line(pen, frame, "{pale_violet}aa", width + 2.0)
  paint.line(pen, frame, violet, width)

  // Its name is low enough to keep clear of an outline's and of thin air's.
  draw_name(pen, camera, "Approach", at(camera, places[2], 4200.0), pale_violet, violet)
}

// Where a cloud will be at dusk. It's hollow and dashed, and has no count, shadow or marks.
pub fn draw_outline(pen: Pen, camera: Camera, coming: Cloud) {
  base = space.on_ring(F64(coming.place), height: base_height)
  center = camera.project(base)
  scale = space.angle_of(F64(coming.radius())) * camera.scale_at(base) / 100.0
  paint.stamp(pen, center, scale, () => {
    pen.set_line_dash([14.0, 14.0])
    for (stroke, width) in [(pale_violet, 9.0), (violet, 5.5)] {
      pen.stroke_style = stroke
      pen.line_width = width
      pen.stroke(Path2D(silhouette))
    }
  })

  // The name goes beneath it, where a hint is less likely to lie.
  below = center + Point { x: 0.0, y: 14.0 * scale + 1.8 * name_size(camera) }
  draw_name(pen, camera, "At dusk", below, pale_violet, violet)
}
