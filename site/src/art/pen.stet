// Small strokes that all the pictures are made of.
import browser
import math { tau }

pub type Pen = CanvasRenderingContext2D

// Every scene is drawn at this size, and then scaled to fit the canvas, whose shape style.css sets.
pub const width = 900.0
pub const height = 640.0

pub const ink = "#3a2f3d"
pub const gold = "#e8b84a"

pub data Point { x: F64 = 0.0, y: F64 = 0.0 }
pub Point is vector

pub fn at(x: F64, y: F64) -> Point { Point { x, y } }

pub fn Point.length(self) -> F64 { @x.hypot(@y) }

pub fn oval(pen: Pen, color: Str, x: F64, y: F64, wide: F64, tall: F64, turn: F64 = 0.0) {
  pen.fill_style = color
  pen.begin_path()
  pen.ellipse(x, y, wide, tall, turn, 0, tau)
  pen.fill()
}

pub fn dot(pen: Pen, color: Str, x: F64, y: F64, radius: F64) {
  oval(pen, color, x, y, radius, radius)
}

pub fn block(pen: Pen, color: Str, x: F64, y: F64, wide: F64, tall: F64, round: F64 = 0.0) {
  pen.fill_style = color
  pen.begin_path()
  pen.round_rect(x, y, wide, tall, round)
  pen.fill()
}

fn trace_points(pen: Pen, points: [Point]) {
  pen.begin_path()
  for point in points { pen.line_to(point.x, point.y) }
}

pub fn polygon(pen: Pen, color: Str, points: [Point]) {
  pen.fill_style = color
  trace_points(pen, points)
  pen.fill()
}

pub fn line(pen: Pen, color: Str, thickness: F64, points: [Point]) {
  trace_points(pen, points)
  set_stroke(pen, color, thickness)
  pen.stroke()
}

pub fn curve(pen: Pen, color: Str, thickness: F64, from: Point, bend: Point, to: Point) {
  pen.begin_path()
  pen.move_to(from.x, from.y)
  pen.quadratic_curve_to(bend.x, bend.y, to.x, to.y)
  set_stroke(pen, color, thickness)
  pen.stroke()
}

// Fills an outline that's written as an SVG path.
pub fn shape(pen: Pen, color: Str, path: Str) {
  pen.fill_style = color
  pen.fill(Path2D(path), :nonzero)
}

pub fn outline(pen: Pen, color: Str, thickness: F64, path: Str) {
  set_stroke(pen, color, thickness)
  pen.stroke(Path2D(path))
}

fn set_stroke(pen: Pen, color: Str, thickness: F64) {
  pen.stroke_style = color
  pen.line_width = thickness
  pen.line_cap = :round
  pen.line_join = :round
}

// Draws with the origin moved to `origin`, and then puts the pen back as it was.
pub fn placed(pen: Pen, origin: Point, scale: F64, turn: F64, draw: fn()) {
  pen.save()
  pen.translate(origin.x, origin.y)
  pen.rotate(turn)
  pen.scale(scale, scale)
  draw()
  pen.restore()
}

// Words on a small rounded plate.
pub fn tag(
  pen: Pen,
  words: Str,
  center: Point,
  plate: Str = "#fffaf0dd",
  color: Str = ink,
  size: F64 = 15.0,
) {
  pen.font = "600 {size}px Georgia, 'Liberation Serif', serif"
  pen.text_align = :center
  pen.text_baseline = :middle
  wide = pen.measure_text(words).width + size
  block(pen, plate, center.x - wide / 2.0, center.y - size * 0.68, wide, size * 1.36, round: size)
  pen.fill_style = color
  pen.fill_text(words, center.x, center.y + 1.0)
}

// A number from 0 to 1 that looks random, and is always the same for the same `n`.
pub fn scatter(n: Int) -> F64 { ((F64(n) * 12.9898).sin() * 43_758.5453).floor_mod(1.0) }

// How much of the way to its goal an easing thing moves in one frame.
pub fn easing(seconds: F64, speed: F64) -> F64 { 1.0 - (-seconds * speed).exp() }
