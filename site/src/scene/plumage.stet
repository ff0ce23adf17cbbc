// The bird herself, facing right. She's drawn around her breast, in thousandths of the ring's
// radius.
import browser
import math { pi }
import ../rules/bird { beat_ticks, downstroke_tick }
import ./camera { Point }
import ./paint { Pen }

// Angles are in radians. `arm` and `hand` are how far the two halves of a wing are raised.
pub data Pose { arm: F64, hand: F64, tilt: F64, plumes: Int, is_standing: Bool = false }

const scarlet = "#e8452c"
const gold = "#ffc64a"
const indigo = "#2b2a6b"
const cream = "#fff3dc"

const body = "M-62-20C-40-40-5-46 26-40C42-38 50-44 58-54C66-63 84-62 90-50C93-42 86-36 76-33"
  + "C64-26 56-6 20-1C-12 2-40-6-62-20Z"

const breast = "M80-35C66-27 56-6 20-1C-8 2-30-4-48-12C-10-8 30-12 48-26C60-36 68-40 80-35Z"
const beak = "M86-55C98-55 108-49 111-38C102-43 94-43 85-41Z"
const crest = "M74-60C62-76 44-80 26-76C42-72 48-68 52-64C42-66 34-64 26-59C40-59 50-57 58-51Z"

const wrist = 85.0
const feathers_per_wing = 13

// `wing` is how many ticks she is into a beat, and needn't be whole. As `feebleness` goes from 0 to
// 1, the stroke shrinks to a shiver.
pub fn flying(wing: F64, feebleness: F64, tilt: F64, plumes: Int) -> Pose {
  (top, bottom, end) = (F64(downstroke_tick), F64(downstroke_tick) + 6.0, F64(beat_ticks))
  half_turns = if wing < top {
    0.5 * wing / top
  } else if wing < bottom {
    0.5 + (wing - top) / (bottom - top)
  } else {
    1.5 + 0.5 * (wing - bottom) / (end - bottom)
  }

  // The hand trails behind the arm, which is what makes a wing look supple.
  phase = pi * half_turns
  sweep = 1.0 - 0.88 * feebleness
  arm = 0.06 + 1.05 * sweep * phase.sin()
  shiver = 0.18 * feebleness * (5.0 * phase).sin()
  Pose { arm, hand: arm + shiver - 0.7 * sweep * phase.cos() * (phase / 2.0).sin(), tilt, plumes }
}

pub fn standing(seconds: F64, plumes: Int) -> Pose {
  stretch = 0.08 * (1.6 * seconds).sin()
  Pose { arm: 1.05 + stretch, hand: 1.25 + 2.0 * stretch, tilt: 0.3, plumes, is_standing: true }
}

pub fn draw(pen: Pen, pose: Pose, seconds: F64) {
  if pose.is_standing {
    for x in [-8.0, 10.0] {
      paint.line(pen, [Point { x, y: 0.0 }, Point { x, y: -34.0 }], gold, 5.0)
    }

    pen.translate(0, -26)
  }

  pen.rotate(-pose.tilt)
  draw_wing(pen, pose, 1.0, ["#22215a", "#e5a935", "#c23724"])
  for plume in 0..pose.plumes { draw_plume(pen, plume, seconds) }
  for (outline, fill) in [(crest, indigo), (body, scarlet), (breast, cream), (beak, gold)] {
    pen.fill_style = fill
    pen.fill(Path2D(outline))
  }

  paint.disc(pen, 77.0, -50.0, 4.6, cream)
  paint.disc(pen, 78.0, -50.0, 2.8, indigo)
  draw_wing(pen, pose, -1.0, [indigo, gold, "#f2583a"])
}

// Her tail has one plume for each scrape that she can still take.
fn draw_plume(pen: Pen, plume: Int, seconds: F64) {
  fan = [0.0, -1.0, 1.0][plume]
  spine = List.filled_by(11, joint => {
    along = F64(joint) / 10.0
    ripple = 9.0 * along * (5.0 * along - 5.0 * seconds + fan).sin()
    Point { x: -52.0 - (150.0 - 22.0 * fan.abs()) * along, y: -21.0 + 24.0 * fan * along + ripple }
  })

  paint.line(pen, spine, scarlet, 5.5)
  paint.line(pen, spine[7..], gold, 10.0)
  paint.line(pen, spine[9..], indigo, 12.0)
}

// `side` is 1 for the far wing and -1 for the near one. Each row of feathers covers the one before.
fn draw_wing(pen: Pen, pose: Pose, side: F64, rows: [Str]) {
  for row, fill in rows {
    for feather in 0..feathers_per_wing {
      outline = feather_outline(F64(feather) / F64(feathers_per_wing - 1), [1.0, 0.72, 0.48][row])
      paint.polygon(pen, outline.map(point => on_wing(point, pose, side)), fill)
    }
  }
}

// A feather as it lies on a flat wing, where x is forward and y is out from the body. Those near
// the body point back, and they fan around until the last points out.
fn feather_outline(outward: F64, reach: F64) -> List<Point> {
  root = Point { x: 26.0 + 24.0 * (2.3 * outward).sin(), y: 150.0 * outward }
  angle = 1.3 * outward.powi(2)
  along = Point { x: -angle.cos(), y: angle.sin() } * (reach * (72.0 + 42.0 * outward))
  across = Point { x: angle.sin(), y: angle.cos() } * 10.0
  shoulder = root + along * 0.82
  [root - across, shoulder - across, root + along, shoulder + across, root + across]
}

// She is seen from a little above, so a level wing still shows its feathers.
fn on_wing(point: Point, pose: Pose, side: F64) -> Point {
  rise = min(point.y, wrist) * seen_rise(pose.arm, side)
    + max(point.y - wrist, 0.0) * seen_rise(pose.hand, side)
  Point { x: point.x - 0.1 * point.y * (1.0 - side), y: -30.0 - rise }
}

fn seen_rise(angle: F64, side: F64) -> F64 { (angle + 0.55 * side).sin() }
