// The few marks that every picture is made of.
import browser
import math { tau }
import ../rules/layout { sea_height, sea_width }
import ../rules/shape { Shape }
import ../rules/vec { Vec }

pub type Pen = CanvasRenderingContext2D

// Adds a closed shape to the path.
pub fn add_polygon(pen: Pen, corners: [Vec]) {
  for i, corner in corners {
    if i == 0 { pen.move_to(corner.x, corner.y) } else { pen.line_to(corner.x, corner.y) }
  }

  pen.close_path()
}

// Makes a shape's outline the path, ready to fill, stroke or clip.
pub fn outline(pen: Pen, shape: Shape) {
  pen.begin_path()
  add_polygon(pen, shape.edges.map(edge => Vec.at(edge.from)))
}

pub fn fill(pen: Pen, color: Str) {
  pen.fill_style = color
  pen.fill()
}

pub fn stroke(pen: Pen, color: Str, width: F64, dash: F64 = 0.0) {
  pen.stroke_style = color
  pen.line_width = width
  if dash > 0.0 { pen.set_line_dash([dash, dash + width]) }
  pen.stroke()
  if dash > 0.0 { pen.set_line_dash(List<F64>()) }
}

pub fn polygon(pen: Pen, corners: [Vec], color: Str) {
  pen.begin_path()
  add_polygon(pen, corners)
  fill(pen, color)
}

pub fn line(pen: Pen, from: Vec, to: Vec, color: Str, width: F64, dash: F64 = 0.0) {
  pen.begin_path()
  pen.move_to(from.x, from.y)
  pen.line_to(to.x, to.y)
  stroke(pen, color, width, dash: dash)
}

pub fn disc(pen: Pen, center: Vec, radius: F64, color: Str) {
  pen.begin_path()
  pen.arc(center.x, center.y, radius, 0, tau)
  fill(pen, color)
}

pub fn ring(pen: Pen, center: Vec, radius: F64, color: Str, width: F64, dash: F64 = 0.0) {
  pen.begin_path()
  pen.arc(center.x, center.y, radius, 0, tau)
  stroke(pen, color, width, dash: dash)
}

// Adds light of this hue, which fades to nothing at the radius.
pub fn glow(pen: Pen, center: Vec, radius: F64, hue: Int, strength: F64) {
  light = pen.create_radial_gradient(center.x, center.y, 0, center.x, center.y, radius)
  for (stop, share) in [(0.0, 1.0), (0.2, 0.45), (0.55, 0.12), (1.0, 0.0)] {
    light.add_color_stop(stop, "hsl({hue} 95% 65% / {(strength * share).to_fixed(3)})")
  }

  pen.save()
  pen.global_composite_operation = :lighter
  pen.fill_style = light
  pen.fill_rect(center.x - radius, center.y - radius, 2.0 * radius, 2.0 * radius)
  pen.restore()
}

// Covers the whole sea, or as much of it as isn't clipped.
pub fn wash(pen: Pen, color: Str) {
  pen.fill_style = color
  pen.fill_rect(0, 0, sea_width, sea_height)
}

// A number from 0 to 1 that looks random, and is the same in every frame.
pub fn scatter(index: Int, salt: Int) -> F64 {
  ((F64(index) * 12.9898 + F64(salt) * 78.233).sin() * 43758.5453).floor_mod(1.0)
}
