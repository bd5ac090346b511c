// What an eye can see of an edge, past any number of walls.
import ./geometry { Point, Segment, side }
import ./spans { Fraction, Gap, Span, is_in_shadow, is_lit, is_on_edge }

// Any point of an edge, whether or not it's on the grid.
pub data EdgePoint { edge: Segment, at: Fraction }

// `geometry.side` of an EdgePoint. It's multiplied through by the fraction's bottom, which keeps
// its sign.
pub spec fn side_of_edge_point(a: Point, b: Point, point: EdgePoint) -> Int {
  (edge, at) = (point.edge, point.at)
  x = edge.from.x * at.bottom + (edge.to.x - edge.from.x) * at.top
  y = edge.from.y * at.bottom + (edge.to.y - edge.from.y) * at.top
  (b.x - a.x) * (y - a.y * at.bottom) - (b.y - a.y) * (x - a.x * at.bottom)
}

// This is what "blocked" means in every claim: the point is in the wedge that runs from the eye
// through the wall's two ends, and is no nearer than the wall. Grazing an end counts as blocked.
pub spec fn blocks(wall: Segment, eye: Point, point: EdgePoint) -> Bool {
  facing = side(wall.from, wall.to, eye)
  (facing > 0 and is_in_wedge(eye, wall.from, wall.to, point))
    or (facing < 0 and is_in_wedge(eye, wall.to, wall.from, point))
}

pub spec fn is_in_wedge(eye: Point, first: Point, second: Point, point: EdgePoint) -> Bool {
  side_of_edge_point(eye, first, point) >= 0
    and side_of_edge_point(second, eye, point) >= 0
    and side_of_edge_point(second, first, point) >= 0
}

pub spec fn is_in_view(eye: Point, point: EdgePoint, walls: [Segment]) -> Bool {
  every wall in walls { not blocks(wall, eye, point) }
}

// A point on an outline, which neither the walls nor the outline's other edges hide.
pub spec fn is_in_plain_view(
  eye: Point,
  point: EdgePoint,
  outline: [Segment],
  walls: [Segment],
) -> Bool {
  outline.has(point.edge)
    and is_on_edge(point.at)
    and is_in_view(eye, point, walls)
    and every edge in outline { edge == point.edge or not blocks(edge, eye, point) }
}

// The part of an edge that's on the line from a to b, or on its positive side.
fn part_beside(a: Point, b: Point, edge: Segment) -> Span? {
  claim every at: Fraction {
    if is_on_edge(at) {
      (result is some(part) and is_in_shadow(at, part))
        == (side_of_edge_point(a, b, EdgePoint { edge, at }) >= 0)
    }
  }

  (start, end) = (side(a, b, edge.from), side(a, b, edge.to))
  if start < 0 and end < 0 { return none }
  if start < 0 {
    return Span { ..spans.whole, from: Fraction { top: -start, bottom: end - start } }
  }

  if end < 0 {
    return Span { ..spans.whole, to: Fraction { top: start, bottom: start - end } }
  }

  spans.whole
}

// The part of an edge that one wall hides.
fn shadow(wall: Segment, eye: Point, edge: Segment) -> Span? {
  claim every at: Fraction {
    if is_on_edge(at) {
      (result is some(part) and is_in_shadow(at, part)) == blocks(wall, eye, EdgePoint { edge, at })
    }
  }

  facing = side(wall.from, wall.to, eye)
  if facing == 0 { return none }
  (first, second) = if facing > 0 { (wall.from, wall.to) } else { (wall.to, wall.from) }
  wedge = spans.overlap(try part_beside(eye, first, edge), try part_beside(second, eye, edge))
  spans.overlap(wedge, try part_beside(second, first, edge))
}

// All the parts of an edge that the eye can see.
pub fn visible_parts(eye: Point, edge: Segment, walls: [Segment]) -> List<Gap> {
  claim every at: Fraction {
    if is_on_edge(at) {
      is_lit(at, result) == is_in_view(eye, EdgePoint { edge, at }, walls)
    }
  }

  var gaps = spans.all_lit()
  for wall in walls {
    if shadow(wall, eye, edge) is some(hidden) { gaps = spans.darken(gaps, hidden) }
  }

  gaps
}

pub spec fn is_all_hidden(eye: Point, edge: Segment, walls: [Segment]) -> Bool {
  every at: Fraction {
    if is_on_edge(at) { not is_in_view(eye, EdgePoint { edge, at }, walls) }
  }
}

pub fn hides_all_of(eye: Point, edge: Segment, walls: [Segment]) -> Bool {
  claim if result { is_all_hidden(eye, edge, walls) }

  walls.any(wall => hides_both_ends(wall, eye, edge)) or visible_parts(eye, edge, walls).is_empty()
}

fn hides_both_ends(wall: Segment, eye: Point, edge: Segment) -> Bool {
  claim every at: Fraction {
    if result and is_on_edge(at) { blocks(wall, eye, EdgePoint { edge, at }) }
  } by {
    a_wedge_is_convex(wall, eye, EdgePoint { edge, at })
  }

  hides_point(wall, eye, edge.from) and hides_point(wall, eye, edge.to)
}

proof fn a_wedge_is_convex(wall: Segment, eye: Point, point: EdgePoint) {
  require is_on_edge(point.at)
  claim if blocks(wall, eye, as_edge_point(point.edge.from))
      and blocks(wall, eye, as_edge_point(point.edge.to)) {
    blocks(wall, eye, point)
  }

  spec (first, second) = if side(wall.from, wall.to, eye) > 0 {
    (wall.from, wall.to)
  } else {
    (wall.to, wall.from)
  }

  // A wedge has three borders, and the point is within each if both ends of its edge are.
  stays_beside(eye, first, point)
  stays_beside(second, eye, point)
  stays_beside(second, first, point)
}

proof fn stays_beside(a: Point, b: Point, point: EdgePoint) {
  require is_on_edge(point.at)
  claim if side_of_edge_point(a, b, as_edge_point(point.edge.from)) >= 0
      and side_of_edge_point(a, b, as_edge_point(point.edge.to)) >= 0 {
    side_of_edge_point(a, b, point) >= 0
  }
}

// A few of the walls that hide an edge between them, or a point of it that shows.
pub type Finding = hidden_by(List<Segment>) | shows_at(Fraction)

pub fn inspect(eye: Point, edge: Segment, walls: [Segment]) -> Finding {
  claim match result {
    :hidden_by(few) => is_all_hidden(eye, edge, walls) and every wall in few { walls.has(wall) }
    :shows_at(at) => is_on_edge(at) and is_in_view(eye, EdgePoint { edge, at }, walls)
  }

  if can_see(eye, edge.from, walls) { return :shows_at(spans.zero) }
  if can_see(eye, edge.to, walls) { return :shows_at(spans.one) }
  if walls.first_where(wall => hides_both_ends(wall, eye, edge)) is some(wall) {
    return :hidden_by([wall])
  }

  var gaps = spans.all_lit(), few = List<Segment>()
  for done, wall in walls {
    invariant every at: Fraction {
      if is_on_edge(at) {
        is_lit(at, gaps) == is_in_view(eye, EdgePoint { edge, at }, walls[..done])
      }
    }

    left = spans.darken(gaps, shadow(wall, eye, edge) else continue)
    if left != gaps { few.push(wall) }
    gaps = left
  }

  if gaps.first() is some(gap) { :shows_at(gap.middle()) } else { :hidden_by(few) }
}

// A point of the grid, as an edge that has no length.
pub fn as_edge_point(point: Point) -> EdgePoint {
  EdgePoint { edge: Segment { from: point, to: point }, at: Fraction { top: 0, bottom: 1 } }
}

pub fn can_see(eye: Point, point: Point, walls: [Segment]) -> Bool {
  claim result == is_in_view(eye, as_edge_point(point), walls)

  not walls.any(wall => hides_point(wall, eye, point))
}

// How much of the way to a point the eye can see, from 0 to 1. This is only for drawing.
pub fn share_in_view(eye: Point, point: Point, walls: [Segment]) -> F64 {
  shares = walls.filter(wall => hides_point(wall, eye, point)).map(wall => {
    before = side(wall.from, wall.to, eye)
    F64(before) / F64(before - side(wall.from, wall.to, point))
  })

  shares.min() else 1.0
}

fn hides_point(wall: Segment, eye: Point, point: Point) -> Bool {
  claim result == blocks(wall, eye, as_edge_point(point))

  facing = side(wall.from, wall.to, eye)
  if facing == 0 { return false }
  (first, second) = if facing > 0 { (wall.from, wall.to) } else { (wall.to, wall.from) }
  side(eye, first, point) >= 0 and side(second, eye, point) >= 0 and side(second, first, point) >= 0
}

// Whether going `way` of the way from the eye to the point, and `along` of the way along the wall,
// lead to the same place. Both are counted out of `total`.
spec fn meets(
  wall: Segment,
  eye: Point,
  point: EdgePoint,
  way: Int,
  along: Int,
  total: Int,
) -> Bool {
  (edge, at) = (point.edge, point.at)
  dx = (edge.from.x - eye.x) * at.bottom + (edge.to.x - edge.from.x) * at.top
  dy = (edge.from.y - eye.y) * at.bottom + (edge.to.y - edge.from.y) * at.top
  total > 0
    and 0 <= way <= total
    and 0 <= along <= total
    and dx * way == ((wall.from.x - eye.x) * total + (wall.to.x - wall.from.x) * along) * at.bottom
    and dy * way == ((wall.from.y - eye.y) * total + (wall.to.y - wall.from.y) * along) * at.bottom
}

// These two check `blocks` itself against the everyday meaning: the sight line touches the wall.
pub proof fn a_blocked_line_touches_the_wall(wall: Segment, eye: Point, point: EdgePoint) {
  spec facing = side(wall.from, wall.to, eye)
  spec sign = if facing > 0 { 1 } else { -1 }
  spec along = side_of_edge_point(eye, wall.from, point)
  spec total = along + side_of_edge_point(wall.to, eye, point)
  claim if blocks(wall, eye, point) {
    meets(wall, eye, point, sign * facing * point.at.bottom, sign * along, sign * total)
  }
}

// A wall that's seen exactly edge-on has no width, and hides nothing.
pub proof fn a_line_that_touches_is_blocked(
  wall: Segment,
  eye: Point,
  point: EdgePoint,
  way: Int,
  along: Int,
  total: Int,
) {
  require side(wall.from, wall.to, eye) != 0
  claim if meets(wall, eye, point, way, along, total) { blocks(wall, eye, point) }

  if meets(wall, eye, point, way, along, total) {
    spec area = side(wall.from, wall.to, eye) * point.at.bottom
    spec first = side_of_edge_point(eye, wall.from, point)
    spec second = side_of_edge_point(wall.to, eye, point)

    // The sight line cuts the triangle of the eye and the wall in two, as it cuts the wall.
    prove first * way == area * along and second * way == area * (total - along)
    if area > 0 {
      shares_are_positive(first, second, area, way, along, total)
    } else {
      shares_are_positive(-first, -second, -area, way, along, total)
    }
  }
}

proof fn shares_are_positive(first: Int, second: Int, area: Int, way: Int, along: Int, total: Int) {
  require area > 0 and total > 0 and 0 <= way <= total and 0 <= along <= total
  require first * way == area * along and second * way == area * (total - along)
  claim first >= 0 and second >= 0 and first + second >= area
}
