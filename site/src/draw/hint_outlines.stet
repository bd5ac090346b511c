// The green outlines that the hints show. Each is solid while its thing lies exactly on it, and
// otherwise dashed.
import browser
import ../rules/angler { lure_joint }
import ../rules/layout { Layout }
import ../rules/shape { Shape }
import ../rules/snap { Outlines, is_on_outline }
import ../rules/verdict { Glimpse }
import ./hunter
import ./ink { Pen }
import ./shadows

const green = "#8dffb0"

// A solid line is wide enough to show on both sides of a red mark.
table width_and_dash(is_solid: Bool) -> (F64, F64) {
  true  => (4.5, 0.0)
  false => (1.5, 3.0)
}

// Her outline, once it's solid, lies along her own edges, so the red marks of her `glimpses` are
// part of it.
pub fn draw(pen: Pen, outlines: Outlines, layout: Layout, glimpses: [Glimpse]) {
  is_hers_solid = is_on_outline(layout, :her, outlines)
  draw_outline(pen, outlines.her.shape(), is_hers_solid)
  (width, dash) = width_and_dash(is_on_outline(layout, :joint(lure_joint), outlines))
  hunter.draw_ghost_rod(pen, outlines.her, green, width, dash)
  for i, piece in outlines.pieces {
    draw_outline(pen, piece.shape(), is_on_outline(layout, :piece(i), outlines))
  }

  if is_hers_solid { shadows.draw_exposure(pen, glimpses) }
}

fn draw_outline(pen: Pen, shape: Shape, is_solid: Bool) {
  (width, dash) = width_and_dash(is_solid)
  ink.outline(pen, shape)
  ink.fill(pen, "rgb(141 255 176 / 0.16)")
  ink.stroke(pen, green, width, dash: dash)
}
