// The lakes, marshes and fields, which lie flat on the valley floor. Where the ring crosses one, it
// covers the same strips as it does in the rules.
import math { tau }
import ../rules/harvest { Yield }
import ../rules/island { Field, Ground, Island }
import ../rules/levels
import ./camera { Camera, Point }
import ./color { hex, white }
import ./paint { Pen }
import ./space { Spot, scatter }

// A run of strips that all have the same ground.
pub data Patch { ground: Ground, from: Int, to: Int }

pub fn all_of(island: Island) -> List<Patch> {
  var patches = List<Patch>()
  for strip, ground in island.grounds {
    if patches.last()?.ground == ground {
      patches[patches.size - 1].to += 1
    } else {
      patches.push(Patch { ground, from: strip, to: strip + 1 })
    }
  }

  patches
}

// The spot that's this share of the way along the patch.
pub fn Patch.spot(self, along: F64, radius: F64) -> Spot {
  space.on_strip(F64(@from) + along * F64(@to - @from), radius)
}

pub fn draw_wetland(pen: Pen, camera: Camera, patch: Patch, seconds: F64) {
  match patch.ground {
    :lake => {
      for (size, fill) in [(1.04, "#e8dba8"), (0.98, "#63c3d6"), (0.74, "#45a9cf")] {
        paint.polygon(pen, pool(camera, patch, size), fill)
      }

      draw_glints(pen, camera, patch, seconds)
    }
    :marsh => {
      paint.polygon(pen, pool(camera, patch, 1.02), "#5f9a78")
      draw_puddles(pen, camera, patch)
    }
    else => return
  }
}

// A rounded outline with a wandering edge. At size 1 it's as long as the patch.
fn pool(camera: Camera, patch: Patch, size: F64) -> List<Point> {
  List.filled_by(40, step => {
    angle = tau * F64(step) / 40.0
    (along, across) = (squarish(angle.cos()), squarish(angle.sin()))
    wobble = 1.0 + 0.1 * (5.0 * angle + F64(patch.from)).sin()
    camera.project(patch.spot(0.5 + 0.5 * size * along, 0.99 + 0.185 * size * wobble * across))
  })
}

fn squarish(share: F64) -> F64 { share.abs().pow(0.7).copysign(share) }

fn draw_glints(pen: Pen, camera: Camera, patch: Patch, seconds: F64) {
  for glint in 0..9 {
    (along, radius) = (0.15 + 0.65 * scatter(glint), 0.88 + 0.22 * scatter(glint, b: patch.from))
    ends = [along, along + 0.05].map(share => camera.project(patch.spot(share, radius)))
    paint.line(pen, ends, white.css(opacity: 0.6 * (seconds + F64(glint)).sin().abs()), 1.5)
  }
}

fn draw_puddles(pen: Pen, camera: Camera, patch: Patch) {
  count = 2 * (patch.to - patch.from)
  for puddle in 0..count {
    along = 0.14 + 0.72 * F64(puddle) / F64(count - 1)
    spot = patch.spot(along, 0.87 + 0.24 * scatter(puddle, b: patch.from))
    (center, radius) = (camera.project(spot), 0.04 * camera.scale_at(spot))
    paint.oval(pen, center.x, center.y, radius, radius * camera.pitch_sin, "#7fcbd0")
  }
}

// An orchard's soil greens as it's watered, and a hayfield dulls as it's spoiled.
pub fn draw_field(pen: Pen, camera: Camera, yield: Yield) {
  field = yield.field
  share = F64(yield.loads) / F64(harvest.most_loads(field.crop))
  soil = match field.crop {
    :fruit(_) => hex(0xcf9866).mix(hex(0x63ad55), share)
    :hay => hex(0x8f917c).mix(hex(0xf5d65a), share)
  }

  paint.polygon(pen, band(camera, field.from, field.to, 0.79, 1.2), soil.mix(hex(0), 0.2).css())
  for furrow in 0..6 {
    inner = 0.8 + 0.065 * F64(furrow)
    fill = soil.mix(hex(0), 0.07 * F64(furrow % 2)).css()
    paint.polygon(pen, band(camera, field.from, field.to, inner, inner + 0.065), fill)
  }
}

// A field's name is shown below it while it's on the near side, to tie it to its gauge.
pub fn draw_name(pen: Pen, camera: Camera, field: Field) {
  spot = space.on_strip(F64(field.from + field.to) / 2.0, 1.26)
  size = (camera.scale_at(spot) / 42.0).clamp(11.0, 18.0)
  paint.faded(pen, 3.0 * (camera.forwardness(spot) - 0.55), () => {
    paint.label(pen, field.name, camera.project(spot), size, "#fff", outline: "#2f4a35")
  })
}

// The outline of some strips, between two radii.
pub fn band(camera: Camera, from: Int, to: Int, inner: F64, outer: F64) -> List<Point> {
  var points = List<Point>()
  for strip in from..=to {
    points.push(camera.project(space.on_strip(F64(strip), inner)))
  }

  for strip in reverse from..=to {
    points.push(camera.project(space.on_strip(F64(strip), outer)))
  }

  points
}

test "an island's strips are grouped into runs" {
  runs = all_of(levels.Level.pippin.island())[..3]
  expect runs.map(run => (run.ground, run.from, run.to))
    == [(Ground.crag, 0, 6), (Ground.meadow, 6, 12), (Ground.lake, 12, 20)]
}
