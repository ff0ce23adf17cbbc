// The marks in the sky that she steers by, when she's flying for the eyrie.
import browser
import math { tau }
import ../rules/eyrie
import ../rules/ring
import ./camera { Camera, Point }
import ./paint { Pen }
import ./space

const thin_ink = "#8ff3ff"
const thin_edge = "#123a66"

fn at(camera: Camera, place: F64, height: F64) -> Point {
  camera.project(space.on_ring(place, height: height))
}

fn draw_name(pen: Pen, camera: Camera, name: Str, center: Point, fill: Str, outline: Str) {
  size = (0.036 * camera.shot.zoom).clamp(10.0, 16.0)
  paint.label(pen, name, Point { ..center, y: center.y - 0.8 * size }, size, fill, outline: outline)
}

// A dashed line runs around the near side of the ring, where she is, and fades toward its ends.
pub fn draw_thin_air(pen: Pen, camera: Camera) {
  (height, width) = (F64(eyrie.thin_air), max(camera.shot.zoom / 170.0, 1.5))
  for strip in 0..ring.strip_count {
    start = F64(strip * ring.strip_length)
    dash = [start + 150.0, start + 850.0].map(place => at(camera, place, height))
    paint.faded(pen, 2.5 * camera.forwardness(space.on_ring(start)) - 0.75, () => {
      paint.line(pen, dash, "{thin_edge}66", width + 2.0)
      paint.line(pen, dash, thin_ink, width)
    })
  }

  ahead = camera.turn / tau * F64(ring.length) + 4200.0
  draw_name(pen, camera, "Thin air", at(camera, ahead, height), thin_ink, thin_edge)
}
