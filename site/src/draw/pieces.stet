// Rocks, wreckage and coral. All the detail is clipped to the outline that blocks the view.
import browser
import ../rules/scenery { Kind, Piece }
import ../rules/shape { Shape }
import ../rules/vec { Vec }
import ./ink { Pen, scatter }

table color_of(kind: Kind) -> Str {
  :pebble         => "#93a3ad"
  :boulder        => "#7f9694"
  :shard          => "#8590b3"
  :slab           => "#758ca3"
  :jar            => "#c9774d"
  :anchor         => "#96756b"
  :plank          => "#ab8253"
  :hull           => "#96683f"
  :coral or :reef => "#3d3157"
}

const groove = "rgb(35 18 12 / 0.45)"

pub fn draw_piece(pen: Pen, piece: Piece, lure: Vec) {
  shape = piece.shape()
  pen.save()
  ink.outline(pen, shape)
  ink.fill(pen, color_of(piece.kind))
  pen.clip()
  if piece.kind is :pebble | :boulder | :shard | :slab | :coral | :reef {
    draw_facets(pen, shape, Vec.at(piece.pose.at), lure)
  }

  draw_markings(pen, piece)
  for edge in shape.edges {
    (from, to) = (Vec.at(edge.from), Vec.at(edge.to))
    ink.line(pen, from, to, shade(from, to, lure, if piece.kind.is_fixed { 0.3 } else { 0.7 }), 4.0)
  }

  pen.restore()
}

// An edge that faces the lure catches its light, and one that faces away is darkened.
fn shade(from: Vec, to: Vec, lure: Vec, strength: F64) -> Text {
  facing = ((to - from).angle() - (lure - from).angle()).sin()
  opacity = (facing.abs() * strength).to_fixed(2)
  if facing > 0.0 { "rgb(255 238 190 / {opacity})" } else { "rgb(6 12 34 / {opacity})" }
}

fn draw_facets(pen: Pen, shape: Shape, center: Vec, lure: Vec) {
  count = shape.edges.size
  for i, edge in shape.edges {
    (from, to) = (Vec.at(edge.from), Vec.at(edge.to))
    above_from = center.mix(from, 0.4 + 0.35 * scatter(i, count))
    above_to = center.mix(to, 0.4 + 0.35 * scatter((i + 1) % count, count))
    ink.polygon(pen, [from, to, above_to, above_from], "rgb(6 12 34 / 0.2)")
    ink.fill(pen, shade(from, to, lure, 0.28))
  }
}

fn draw_markings(pen: Pen, piece: Piece) {
  pen.save()
  pen.translate(piece.pose.at.x, piece.pose.at.y)
  pen.rotate(piece.pose.radians())
  match piece.kind {
    :jar => draw_bands(pen)
    :anchor => draw_rust(pen)
    :plank => draw_grain(pen)
    :hull => draw_boards(pen)
    :coral => draw_polyps(pen, 26, 64.0)
    :reef => draw_polyps(pen, 56, 150.0)
    :pebble | :boulder | :shard | :slab => {}
  }

  pen.restore()
}

fn draw_bands(pen: Pen) {
  for x in [-22.0, 18.0, 33.0] { ink.line(pen, Vec(x, -30.0), Vec(x, 30.0), groove, 3.0) }
  ink.line(pen, Vec(-2.0, -30.0), Vec(-2.0, 30.0), "#4d2a22", 18.0)
  for y in -20..=20 by 10 { ink.ring(pen, Vec(-2.0, F64(y)), 3.5, "#e8b583", 1.5) }
}

fn draw_rust(pen: Pen) {
  for i in 0..50 {
    at = Vec(130.0 * scatter(i, 1) - 65.0, 90.0 * scatter(i, 2) - 45.0)
    ink.disc(pen, at, 2.0 + 4.0 * scatter(i, 3), "rgb(205 105 50 / 0.5)")
  }

  ink.ring(pen, Vec(-55.0, 0.0), 4.0, groove, 2.5)
}

fn draw_grain(pen: Pen) {
  for (from, to, y) in [(-90.0, 20.0, -6.0), (-40.0, 84.0, 0.0), (-80.0, 50.0, 6.0)] {
    ink.line(pen, Vec(from, y), Vec(to, y - 1.0), groove, 1.2)
  }

  for x in [-68.0, 66.0] {
    for y in [-6.0, 6.0] { ink.disc(pen, Vec(x, y), 2.2, "#38302f") }
  }
}

fn draw_boards(pen: Pen) {
  keel_center = Vec(0.0, -92.0)
  for radius in [100.0, 110.0, 121.0] { ink.ring(pen, keel_center, radius, groove, 1.6) }
  for angle in 50..=130 by 16 {
    ink.disc(pen, keel_center + Vec.toward(F64(angle).to_radians()) * 115.5, 2.4, "#6fc2ae")
  }
}

fn draw_polyps(pen: Pen, count: Int, half_length: F64) {
  for i in 0..count {
    at = Vec(half_length * (2.0 * scatter(i, 1) - 1.0), 110.0 * scatter(i, 2) - 55.0)
    radius = 2.5 + 5.0 * scatter(i, 3)
    hue = 285 + 25 * (i % 4)
    ink.disc(pen, at, radius, "hsl({hue} 38% 42%)")
    ink.disc(pen, at, radius * 0.5, "hsl({hue} 40% 22%)")
  }
}
