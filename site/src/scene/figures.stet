// How each prop looks. A figure is drawn around its foot, in thousandths of the ring's radius.
import browser
import math { pi }
import ../rules/harvest { Harvest }
import ./camera { Camera, Point }
import ./color { hex }
import ./paint { Pen, disc, oval }
import ./props { Prop }
import ./spire

pub fn draw(pen: Pen, camera: Camera, prop: Prop, gathered: Harvest, seconds: F64) {
  var spot = prop.spot
  if prop.kind is :eyrie(top) {
    spire.draw(pen, camera, prop.spot, top)
    spot = top
  }

  scale = camera.scale_at(spot) / 1000.0 * (0.92 + 0.2 * prop.variety)
  paint.stamp(pen, camera.project(spot), scale, () => match prop.kind {
    :pine => pine(pen, prop.variety)
    :reeds => reeds(pen)
    :sheep => sheep(pen, prop.variety)
    :cottage => cottage(pen, prop.variety)
    :windmill => windmill(pen, seconds)
    :nest | :eyrie(_) => nest(pen)
    :crop(field, _) if gathered.yields[field].field.crop == :hay =>
      haystack(pen, prop.is_thriving(gathered))
    :crop(_, _) => fruit_tree(pen, prop.is_thriving(gathered))
  })
}

fn shape(pen: Pen, corners: [(F64, F64)], fill: Str) {
  paint.polygon(pen, corners.map(((x, y)) => Point { x, y }), fill)
}

fn sticks(pen: Pen, ends: [(F64, F64, F64, F64)], stroke: Str, width: F64) {
  pen.begin_path()
  for (from_x, from_y, to_x, to_y) in ends {
    pen.move_to(from_x, from_y)
    pen.line_to(to_x, to_y)
  }

  pen.stroke_style = stroke
  pen.line_width = width
  pen.stroke()
}

fn pine(pen: Pen, variety: F64) {
  top = -42.0 - 22.0 * variety
  shape(pen, [(-14.0, 2.0), (0.0, top), (14.0, 2.0)], "#3f7d55")
  shape(pen, [(2.0, 2.0), (0.0, top), (14.0, 2.0)], "#2d624b")
}

fn reeds(pen: Pen) {
  sticks(
    pen,
    [(0.0, 0.0, -7.0, -18.0), (1.0, 0.0, 1.0, -26.0), (2.0, 0.0, 9.0, -20.0)],
    "#2f6b4b",
    2.2,
  )
  oval(pen, 1.0, -26.0, 2.2, 5.0, "#6d4529")
}

fn sheep(pen: Pen, variety: F64) {
  sticks(pen, [(-4.0, 0.0, -4.0, -5.0), (4.0, 0.0, 4.0, -5.0)], "#4a4040", 2.0)
  oval(pen, 0.0, -8.0, 9.0, 6.0, "#fbf7ec")
  disc(pen, 9.0.copysign(variety - 0.5), -8.0, 3.2, "#4a4040")
}

fn cottage(pen: Pen, variety: F64) {
  shape(pen, [(-19.0, 0.0), (-19.0, -19.0), (19.0, -19.0), (19.0, 0.0)], "#e3d5bd")
  shape(pen, [(-19.0, 0.0), (-19.0, -19.0), (-9.0, -32.0), (1.0, -19.0), (1.0, 0.0)], "#fff8e8")
  roof = hex(0xc8553d).mix(hex(0x8a4a4a), variety).css()
  shape(pen, [(-10.0, -34.0), (12.0, -34.0), (23.0, -17.0), (1.0, -17.0)], roof)
  sticks(pen, [(-9.0, -2.0, -9.0, -9.0), (10.0, -9.0, 10.0, -10.0)], "#5b4636", 5.0)
}

fn windmill(pen: Pen, seconds: F64) {
  shape(pen, [(-15.0, 0.0), (-9.0, -58.0), (9.0, -58.0), (15.0, 0.0)], "#fff8e8")
  shape(pen, [(-12.0, -57.0), (0.0, -73.0), (12.0, -57.0)], "#b5503c")
  pen.translate(0, -58)
  pen.rotate(seconds)
  for _ in 0..4 {
    pen.rotate(pi / 2.0)
    shape(pen, [(0.0, 0.0), (40.0, -1.0), (40.0, 10.0), (10.0, 7.0)], "#7d5a3c")
  }
}

fn nest(pen: Pen) {
  oval(pen, 0.0, 0.0, 46.0, 17.0, "#6f4a2b")
  oval(pen, 0.0, -8.0, 38.0, 9.0, "#46301f")
  for x in [-13.0, 11.0] { oval(pen, x, -16.0, 10.0, 13.0, "#d8f1ee") }
  twigs = [(-52.0, -9.0, 4.0, 1.0), (-8.0, 2.0, 52.0, -10.0), (-42.0, 5.0, 30.0, 9.0)]
  sticks(pen, twigs, "#a1743f", 5.0)
}

fn fruit_tree(pen: Pen, is_watered: Bool) {
  oval(pen, 2.0, 0.0, 15.0, 4.5, "#00000022")
  boughs = [(0.0, 0.0, 0.0, -36.0), (0.0, -13.0, -12.0, -29.0), (0.0, -17.0, 11.0, -31.0)]
  sticks(pen, boughs, "#6b4528", 3.2)
  if not is_watered {
    for (x, y) in [(-12.0, -30.0), (0.0, -38.0), (11.0, -32.0)] { disc(pen, x, y, 5.5, "#b08a3e") }
    return
  }

  disc(pen, 0.0, -31.0, 20.0, "#2c7d46")
  disc(pen, -4.0, -35.0, 14.0, "#48a356")
  for (x, y) in [(-10.0, -27.0), (1.0, -41.0), (9.0, -26.0)] { disc(pen, x, y, 4.2, "#f2493d") }
}

fn haystack(pen: Pen, is_dry: Bool) {
  (height, shade, light) = if is_dry {
    (36.0, "#cf9524", "#ffe477")
  } else {
    (17.0, "#4f5244", "#6f735e")
  }

  oval(pen, 3.0, 0.0, 23.0, 6.0, "#00000026")
  for (x, width, fill) in [(0.0, 20.0, shade), (-3.5, 14.5, light)] {
    pen.begin_path()
    pen.ellipse(x, 0, width, height + x, 0, pi, 0)
    pen.fill_style = fill
    pen.fill()
  }
}
