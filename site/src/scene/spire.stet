// The spire that the eyrie is on. It stands inside the ring, so she never flies into it.
import browser
import ../rules/eyrie
import ../rules/island { Island }
import ./camera { Camera, Point }
import ./paint { Pen }
import ./space { Spot, scatter }

// How far it is beyond the nest, and from the island's center.
const beyond_nest = 1000.0
const radius = 0.9

const ledges = 6

pub fn top(island: Island) -> Spot {
  space.on_ring(F64(island.nest) + beyond_nest, height: F64(eyrie.height), radius: radius)
}

// Its foot is sunk a little into the crag's inner slope.
pub fn foot(island: Island) -> Spot {
  ground = space.ground_height(island, F64(island.nest) + beyond_nest)
  Spot { ..top(island), z: 0.6 * ground * space.height_scale }
}

pub fn draw(pen: Pen, camera: Camera, from: Spot, to: Spot) {
  // `side` is -1 for its left edge and 1 for its right, and the ridge between them is lit on one
  // side.
  [left, ridge, right] = [-1.0, 0.2, 1.0].map(side => List.filled_by(ledges + 1, ledge => {
    share = F64(ledge) / F64(ledges)
    spot = from + (to - from) * share
    width = 0.02 + 0.04 * (1.0 - share).powi(2) + 0.012 * scatter(ledge, b: side.to_int_clamped())
    camera.project(spot) + Point { x: side * width * camera.scale_at(spot), y: 0.0 }
  })) else return

  paint.polygon(pen, left + right.reversed(), "#d9bfa6")
  paint.polygon(pen, ridge + right.reversed(), "#8d7470")
}
