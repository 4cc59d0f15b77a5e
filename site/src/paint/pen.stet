// The few kinds of mark that the whole map is made of.
import browser
import math { tau }
import ../point { Point, point, polar, scatter }
import ../terrain { bleed }

pub type Pen = CanvasRenderingContext2D

pub const ink = "#22303c"
pub const paper = "#fbf6e9"

// Wipes a canvas, and gives a pen that draws on it in the map's units.
pub fn fresh_pen(canvas: HTMLCanvasElement, density: F64) -> Pen? {
  pen = try canvas.get_context("2d")
  pen.reset_transform()
  pen.clear_rect(0, 0, canvas.width, canvas.height)
  pen.scale(density, density)
  pen.translate(bleed, bleed)
  pen.line_cap = :round
  pen.line_join = :round
  pen
}

pub fn add_line(pen: Pen, points: [Point]) {
  for i, at in points {
    if i == 0 { pen.move_to(at.x, at.y) } else { pen.line_to(at.x, at.y) }
  }
}

pub fn add_circle(pen: Pen, center: Point, radius: F64) {
  pen.move_to(center.x + radius, center.y)
  pen.arc(center.x, center.y, radius, 0, tau)
}

pub fn fill(pen: Pen, color: Str) {
  pen.fill_style = color
  pen.fill()
}

pub fn stroke(pen: Pen, color: Str, width: F64) {
  pen.stroke_style = color
  pen.line_width = width
  pen.stroke()
}

pub fn fill_shape(pen: Pen, corners: [Point], color: Str) {
  pen.begin_path()
  add_line(pen, corners)
  pen.close_path()
  fill(pen, color)
}

pub fn fill_circle(pen: Pen, center: Point, radius: F64, color: Str) {
  pen.begin_path()
  add_circle(pen, center, radius)
  fill(pen, color)
}

pub fn stroke_line(pen: Pen, points: [Point], color: Str, width: F64) {
  pen.begin_path()
  add_line(pen, points)
  stroke(pen, color, width)
}

// The corners of a lumpy circle. The same seed gives the same lumps at any size.
pub fn lump(center: Point, radius: F64, corners: Int, seed: Int) -> List<Point> {
  List.filled_by(corners, corner => {
    angle = tau * (F64(corner) + 0.4 * scatter(corner, seed)) / F64(corners)
    center + polar(angle, radius * (0.9 + 0.2 * scatter(seed, corner + 7)))
  })
}

// Writes bold text that's centered on a point.
pub fn write(pen: Pen, text: Str, center: Point, size: F64, color: Str, edge: Str? = none) {
  pen.font = "700 {size}px system-ui, sans-serif"
  pen.text_align = :center
  pen.text_baseline = :middle
  y = center.y + size * 0.06
  if edge is some(edge_color) {
    pen.stroke_style = edge_color
    pen.line_width = 6.0
    pen.stroke_text(text, center.x, y)
  }

  pen.fill_style = color
  pen.fill_text(text, center.x, y)
}
