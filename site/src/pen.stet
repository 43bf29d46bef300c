// The few shapes that the whole picture is made of.
import browser
import math { tau }
import ./stage { Point }

pub type Pen = CanvasRenderingContext2D

// A number from 0 to 1 that looks random, and is always the same for the same seed.
pub fn scatter(seed: Int) -> F64 {
  wave = (F64(seed) * 12.9898).sin() * 43758.5453
  wave - wave.floor()
}

pub fn trace_path(pen: Pen, points: [Point]) {
  pen.begin_path()
  for point in points { pen.line_to(point.x, point.y) }
}

pub fn polygon(pen: Pen, corners: [Point], color: Str) {
  trace_path(pen, corners)
  pen.fill_style = color
  pen.fill()
}

pub fn line(pen: Pen, points: [Point], width: F64, color: Str) {
  trace_path(pen, points)
  stroke(pen, width, color)
}

pub fn stroke(pen: Pen, width: F64, color: Str) {
  pen.line_width = width
  pen.stroke_style = color
  pen.stroke()
}

pub fn oval(pen: Pen, center: Point, radius_x: F64, radius_y: F64, color: Str) {
  pen.begin_path()
  pen.ellipse(center.x, center.y, radius_x, radius_y, 0, 0, tau)
  pen.fill_style = color
  pen.fill()
}

pub fn rounded_box(pen: Pen, center: Point, width: F64, height: F64, radius: F64, color: Str) {
  pen.begin_path()
  pen.round_rect(center.x - width / 2.0, center.y - height / 2.0, width, height, radius)
  pen.fill_style = color
  pen.fill()
}

pub fn label(pen: Pen, text: Str, center: Point, size: Int, color: Str) {
  pen.font = "700 {size}px system-ui, sans-serif"
  pen.text_align = :center
  pen.text_baseline = :middle
  pen.fill_style = color
  Lettering.write(pen, text, center)
}

// A canvas keeps only pixels, so its text goes through a port, where a test can read it.
pub port Lettering {
  write(pen: Pen, text: Str, center: Point)
}

pub data CanvasLettering {}

pub CanvasLettering is Lettering {
  fn write(self, pen: Pen, text: Str, center: Point) { pen.fill_text(text, center.x, center.y) }
}

// Draws with the origin moved to a point, and then puts the pen back as it was.
pub fn placed(pen: Pen, origin: Point, opacity: F64, draw: fn()) {
  pen.save()
  pen.translate(origin.x, origin.y)
  pen.global_alpha = pen.global_alpha * opacity.clamp(0.0, 1.0)
  draw()
  pen.restore()
}
