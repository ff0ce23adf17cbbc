// Shorthand for the shapes that everything else is drawn with.
import browser
import math { tau }
import ./camera { Point }
import ./color { Color }

pub type Pen = CanvasRenderingContext2D

pub fn trace_line(pen: Pen, points: [Point]) {
  pen.begin_path()
  for point in points { pen.line_to(point.x, point.y) }
}

pub fn polygon(pen: Pen, points: [Point], fill: Str) {
  trace_line(pen, points)
  pen.fill_style = fill
  pen.fill()
}

pub fn line(pen: Pen, points: [Point], stroke: Str, width: F64) {
  trace_line(pen, points)
  pen.stroke_style = stroke
  pen.line_width = width
  pen.stroke()
}

pub fn oval(pen: Pen, x: F64, y: F64, x_radius: F64, y_radius: F64, fill: Str) {
  pen.begin_path()
  pen.ellipse(x, y, x_radius, y_radius, 0, 0, tau)
  pen.fill_style = fill
  pen.fill()
}

pub fn disc(pen: Pen, x: F64, y: F64, radius: F64, fill: Str) {
  oval(pen, x, y, radius, radius, fill)
}

// A ring that's filled clockwise from the top, by this share.
pub fn dial(pen: Pen, center: Point, radius: F64, share: F64, stroke: Str, width: F64) {
  pen.begin_path()
  pen.arc(center.x, center.y, radius, -tau / 4.0, tau * (share - 0.25))
  pen.stroke_style = stroke
  pen.line_width = width
  pen.stroke()
}

// A disc that fades to nothing at its edge.
pub fn glow(pen: Pen, center: Point, radius: F64, tint: Color, opacity: F64) {
  fade = pen.create_radial_gradient(center.x, center.y, 0, center.x, center.y, radius)
  fade.add_color_stop(0, tint.css(opacity: opacity))
  fade.add_color_stop(1, tint.css(opacity: 0.0))
  pen.fill_style = fade
  pen.fill_rect(center.x - radius, center.y - radius, 2.0 * radius, 2.0 * radius)
}

// Draws with the origin moved to a point, and with everything scaled.
pub fn stamp(pen: Pen, origin: Point, scale: F64, draw: fn()) {
  pen.save()
  pen.translate(origin.x, origin.y)
  pen.scale(scale, scale)
  draw()
  pen.restore()
}

pub fn faded(pen: Pen, opacity: F64, draw: fn()) {
  if opacity < 0.01 { return }
  before = pen.global_alpha
  pen.global_alpha = before * min(opacity, 1.0)
  draw()
  pen.global_alpha = before
}

// Centered text, with an outline if it has to be read against anything.
pub fn label(pen: Pen, text: Str, center: Point, size: F64, fill: Str, outline: Str? = none) {
  pen.font = "700 {size}px system-ui, sans-serif"
  pen.text_align = :center
  pen.text_baseline = :middle
  if outline is some(stroke) {
    pen.stroke_style = stroke
    pen.line_width = size / 3.5
    pen.stroke_text(text, center.x, center.y)
  }

  pen.fill_style = fill
  pen.fill_text(text, center.x, center.y)
}

// One unit of water.
pub fn drop(pen: Pen, center: Point, radius: F64, fill: Str) {
  pen.begin_path()
  pen.move_to(center.x, center.y - 2.0 * radius)
  pen.arc(center.x, center.y, radius, -tau / 12.0, tau * 7.0 / 12.0)
  pen.close_path()
  pen.fill_style = fill
  pen.fill()
  pen.stroke_style = "#fff"
  pen.line_width = radius / 3.0
  pen.stroke()
}
