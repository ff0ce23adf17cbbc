// The island's shape, as flat-shaded triangles. Under the ring its height is exactly the rules'
// elevation, so what she seems to clear, she does clear.
import browser
import math { tau }
import ../rules/island { Island }
import ../rules/ring
import ./camera { Camera, Point }
import ./color { Color, hex }
import ./paint { Pen }
import ./space { Spot, scatter }

pub const sea_level = -0.04

// The mountain in the middle comes down to the valleys at this radius.
const mountain_foot = 0.76
const summit = 0.5

// The mesh is a set of circles, joined by triangles. `spur` is the share of a crag's height that
// reaches a circle, and `roughness` is how far its corners are shaken.
data Contour { radius: F64, corners: Int, spur: F64, roughness: F64 }

const contours = [
  Contour { radius: 0.0, corners: 1, spur: 0.0, roughness: 0.0 },
  Contour { radius: 0.1, corners: 6, spur: 0.0, roughness: 1.0 },
  Contour { radius: 0.22, corners: 12, spur: 0.0, roughness: 1.0 },
  Contour { radius: 0.35, corners: 20, spur: 0.1, roughness: 1.0 },
  Contour { radius: 0.49, corners: 30, spur: 0.25, roughness: 0.8 },
  Contour { radius: 0.63, corners: 44, spur: 0.42, roughness: 0.5 },
  Contour { radius: 0.77, corners: 72, spur: 0.55, roughness: 0.2 },
  Contour { radius: 0.89, corners: 72, spur: 0.72, roughness: 0.3 },
  Contour { radius: 1.0, corners: 72, spur: 1.0, roughness: 0.0 },
  Contour { radius: 1.11, corners: 72, spur: 0.62, roughness: 0.3 },
  Contour { radius: 1.21, corners: 72, spur: 0.3, roughness: 0.2 },
]

pub data Facet { corners: List<Spot>, middle: Spot, fill: Text }

// Only the highland can hide anything, so only that has to be sorted. The level ground is one
// shape, `plain`, with every other facet laid over it as a tuft.
pub data Terrain {
  shore: List<Spot>,
  beach: List<Facet>,
  plain: List<Spot>,
  tufts: List<Facet>,
  highland: List<Facet>,
}

pub fn Terrain.of(island: Island) -> Terrain {
  var circles = contours.map(contour => corners_of(island, contour))
  (plain, shore) = (coast(island, 0.0, 0.0), coast(island, 0.05, sea_level))
  circles.extend([plain, shore])

  var facets = List<Facet>()
  for outer in reverse 1..circles.size { facets.append(join(circles[outer - 1], circles[outer])) }
  level = facets.filter(facet => facet.middle.z == 0.0)
  Terrain {
    shore,
    beach: facets.filter(facet => facet.middle.z < 0.0),
    plain,
    tufts: List.filled_by(level.size / 2, half => level[2 * half + half % 2]),
    highland: facets.filter(facet => facet.middle.z > 0.0),
  }
}

pub fn Terrain.draw_lowland(self, pen: Pen, camera: Camera) {
  for facet in @beach { facet.draw(pen, camera) }
  paint.polygon(pen, @plain.map(spot => camera.project(spot)), "#a5be6d")
  for tuft in @tufts {
    paint.polygon(pen, tuft.corners.map(spot => camera.project(spot)), tuft.fill)
  }
}

fn crag_height(island: Island, corner: Int, corners: Int) -> F64 {
  F64(island.elevation_at(ring.wrap(corner * ring.length / corners))) * space.height_scale
}

fn corners_of(island: Island, contour: Contour) -> List<Spot> {
  mountain = summit * max(1.0 - contour.radius / mountain_foot, 0.0).pow(1.35)
  List.filled_by(contour.corners, corner => {
    seed = corner + (contour.radius * 1000.0).to_int_clamped()
    shake = [1, 2, 3].map(axis => (scatter(seed, b: axis) - 0.5) * contour.roughness)
    z = mountain + crag_height(island, corner, contour.corners) * contour.spur
    angle = tau * (F64(corner) + 0.6 * shake[0]) / F64(contour.corners)
    space.polar(angle, contour.radius + 0.07 * shake[1], z: z + min(z, 0.11) * shake[2])
  })
}

// The coast wanders in and out, and juts into the sea below each crag.
fn coast(island: Island, margin: F64, z: F64) -> List<Spot> {
  List.filled_by(ring.strip_count, corner => {
    angle = tau * F64(corner) / F64(ring.strip_count)
    phase = F64(island.wind)
    bays = 0.03 * (5.0 * angle + phase).sin() + 0.018 * (11.0 * angle - phase).sin()
    headland = 0.3 * crag_height(island, corner, ring.strip_count)
    space.polar(angle, 1.29 + bays + headland + margin * (0.5 + scatter(corner)), z: z)
  })
}

// Zips two circles together, always stepping along the one that has fallen behind.
fn join(inner: [Spot], outer: [Spot]) -> List<Facet> {
  var facets = List<Facet>(), i = 0, o = 0
  while i < inner.size or o < outer.size {
    (a, b) = (inner[i % inner.size], outer[o % outer.size])
    if (2 * o + 1) * inner.size <= (2 * i + 1) * outer.size {
      o += 1
      facets.push(facet(a, b, outer[o % outer.size]))
    } else {
      i += 1
      if inner.size > 1 { facets.push(facet(a, b, inner[i % inner.size])) }
    }
  }

  facets
}

fn facet(a: Spot, b: Spot, c: Spot) -> Facet {
  middle = (a + b + c) / 3.0
  normal = upward_normal(b - a, c - a)
  grain = scatter((middle.x * 997.0).to_int_clamped(), b: (middle.y * 991.0).to_int_clamped())
  light = 0.8 * normal.z - 0.5 * normal.x + 0.33 * normal.y
  base = cover(middle, grain)
  lit = base.mix(hex(0x34406e), 0.45 * (0.8 - light)).mix(hex(0xfff3d0), 1.3 * (light - 0.8))
  Facet { corners: [a, b, c], middle, fill: lit.css() }
}

fn upward_normal(u: Spot, v: Spot) -> Spot {
  cross = Spot { x: u.y * v.z - u.z * v.y, y: u.z * v.x - u.x * v.z, z: u.x * v.y - u.y * v.x }
  cross / cross.radius().hypot(cross.z).copysign(cross.z)
}

// What grows or lies on a facet.
fn cover(middle: Spot, grain: F64) -> Color {
  is_inland = middle.radius() < mountain_foot
  if middle.z < 0.0 { return hex(0xf0dcab).mix(hex(0xe2c48c), grain) }
  if is_inland and middle.z > 0.34 + 0.05 * grain { return hex(0xf6f4f2) }
  tree_line = if is_inland { 0.2 } else { 0.02 }
  if middle.z > tree_line + 0.05 * grain { return hex(0xbf9f86).mix(hex(0xa68f84), grain) }
  grass = hex(0x9dbb69).mix(hex(0xadc272), grain)
  grass.mix(hex(0x54895a), middle.z * 9.0)
}

pub fn Facet.draw(self, pen: Pen, camera: Camera) {
  (a, b, c) =
    (camera.project(@corners[0]), camera.project(@corners[1]), camera.project(@corners[2]))
  faces_away = (b.x - a.x) * (c.y - a.y) > (b.y - a.y) * (c.x - a.x)
  if faces_away { return }

  // The outline closes the hairline gaps that would show between neighbors.
  paint.polygon(pen, [a, b, c], @fill)
  pen.close_path()
  pen.stroke_style = @fill
  pen.line_width = 0.8
  pen.stroke()
}
