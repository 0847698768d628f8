// Plain shapes, from which everything else is drawn.
import browser
import math { tau }
import ../rules/vector { Vector }

pub type Pen = CanvasRenderingContext2D

pub const ink = "#3a2e2a"
pub const paper = "#fdf9ee"

pub fn disc(pen: Pen, center: Vector, radius: F64, color: Str) {
  oval(pen, center.x, center.y, radius, radius, color)
}

pub fn oval(pen: Pen, x: F64, y: F64, across: F64, down: F64, color: Str) {
  pen.begin_path()
  pen.ellipse(x, y, across, down, 0, 0, tau)
  fill(pen, color)
}

pub fn ring(pen: Pen, center: Vector, radius: F64, color: Str, width: F64) {
  pen.begin_path()
  pen.arc(center.x, center.y, radius, 0, tau)
  stroke(pen, color, width)
}

pub fn box(pen: Pen, x: F64, y: F64, width: F64, height: F64, color: Str) {
  pen.fill_style = color
  pen.fill_rect(x, y, width, height)
}

pub fn line(pen: Pen, points: [Vector], color: Str, width: F64) {
  outline(pen, points)
  stroke(pen, color, width)
}

pub fn polygon(pen: Pen, points: [Vector], color: Str) {
  outline(pen, points)
  pen.close_path()
  fill(pen, color)
}

pub fn outline(pen: Pen, points: [Vector]) {
  pen.begin_path()
  for point in points { pen.line_to(point.x, point.y) }
}

pub fn fill(pen: Pen, color: Str) {
  pen.fill_style = color
  pen.fill()
}

pub fn stroke(pen: Pen, color: Str, width: F64) {
  pen.stroke_style = color
  pen.line_width = width
  pen.stroke()
}

// Draws with the origin moved to `place`, and then puts back all of the pen's settings.
pub fn placed(pen: Pen, place: Vector, turn: F64, draw: fn()) {
  pen.save()
  pen.translate(place.x, place.y)
  pen.rotate(turn)
  draw()
  pen.restore()
}

pub fn faded(pen: Pen, opacity: F64, draw: fn()) {
  before = pen.global_alpha
  pen.global_alpha = before * opacity.clamp(0.0, 1.0)
  draw()
  pen.global_alpha = before
}

pub fn xy(x: F64, y: F64) -> Vector { Vector { x, y } }
