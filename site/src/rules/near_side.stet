// Two proofs that her own body never spoils a verdict. Their steps are in near_side/, and none of
// this runs.
import ./geometry { Point, Segment, is_simple }
import ./near_side/corners
import ./near_side/crossings
import ./near_side/edge_on
import ./sight { EdgePoint, as_edge_point, blocks, is_in_plain_view, is_in_view }
import ./spans { Fraction, is_on_edge }

// If the walls leave any point of an outline uncovered, even one on its far side, here's a point
// that nothing hides at all.
pub spec fn plain_point(
  eye: Point,
  point: EdgePoint,
  outline: [Segment],
  walls: [Segment],
) -> EdgePoint {
  require is_simple(outline) and outline.has(point.edge) and is_on_edge(point.at)
  require is_in_view(eye, point, walls)
  claim is_in_plain_view(eye, result, outline, walls)

  turned = if edge_on.points_at(point.edge, eye) {
    edge_on.round_the_corner(eye, point, outline, walls)
  } else {
    point
  }

  if edge_on.is_edge_on(turned.edge, eye) {
    // The eye is on the outline itself.
    touched = edge_on.closest(turned.edge, eye)
    prove every wall: Segment { not blocks(wall, eye, touched) } by {
      edge_on.what_hides_the_closest(wall, eye, turned)
    }

    return touched
  }

  aim = corners.off_the_corners(eye, turned, walls + outline)
  crossings.first_crossing(eye, aim, outline, walls)
}

// An edge can't hide a point that the walls leave in view without being in view itself.
pub proof fn what_is_in_front_shows(
  eye: Point,
  point: Point,
  outline: [Segment],
  walls: [Segment],
) {
  spec target = as_edge_point(point)
  claim every edge in outline {
    if is_in_view(eye, target, walls) and blocks(edge, eye, target) {
      any at: Fraction {
        is_on_edge(at) and is_in_view(eye, EdgePoint { edge, at }, walls)
      }
    }
  } by {
    spec near = crossings.crossing(edge, eye, target)
    prove every wall in walls { not blocks(wall, eye, near) } by {
      crossings.what_hides_a_crossing(wall, edge, eye, target)
    }

    prove is_on_edge(near.at) and is_in_view(eye, EdgePoint { edge, at: near.at }, walls)
  }
}
