// The marks that show what can be moved, and how.
import browser
import math { pi }
import ../game/cast
import ../game/targets
import ../rules/geometry { Segment }
import ../rules/layout { Layout, shy_radius }
import ../rules/moves { Thing, pose_of }
import ../rules/snap { Outlines, is_in_reach }
import ../rules/vec { Vec }
import ./ink { Pen }

const chalk = "#e9f6ff"
const slate = "#10283c"

pub fn draw_chosen(pen: Pen, layout: Layout, thing: Thing, outlines: Outlines?) {
  shape = targets.shape_of(layout, thing) else {
    ink.ring(pen, Vec.at(pose_of(layout, thing).at), 15.0, chalk, 1.5)
    return
  }

  // Her edge is left for the red marks of what's exposed. Near a piece's outline, chalk would fill
  // the gaps between the dashes.
  is_near_outline = outlines is some(shown) and is_in_reach(layout, thing, shown)
  if thing is not :her and not is_near_outline {
    ink.outline(pen, shape)
    ink.stroke(pen, chalk, 1.5)
  }

  for handle in targets.handles(layout, thing) { draw_handle(pen, handle) }
  for i, fish in layout.watchers {
    outline_ring(pen, fish.route())
    ink.stroke(pen, "hsl({cast.fish(i).hue} 70% 75% / 0.35)", 1.2, dash: 6.0)
  }
}

// A swimmer's ring is stretched along its whole route.
fn outline_ring(pen: Pen, route: Segment) {
  (from, to) = (Vec.at(route.from), Vec.at(route.to))
  aside = (to - from).angle() + pi / 2.0
  pen.begin_path()
  pen.arc(from.x, from.y, shy_radius, aside, aside + pi)
  pen.arc(to.x, to.y, shy_radius, aside - pi, aside)
  pen.close_path()
}

fn draw_handle(pen: Pen, at: Vec) {
  ink.disc(pen, at, 13.0, chalk)
  pen.begin_path()
  pen.arc(at.x, at.y, 6.5, 0.6, 5.4)
  ink.stroke(pen, slate, 2.0)
  ink.polygon(pen, [at + Vec(8.0, -8.0), at + Vec(8.0, -1.0), at + Vec(1.0, -1.0)], slate)
}
