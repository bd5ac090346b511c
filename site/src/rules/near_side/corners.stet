// At a corner, each of two edges hides the other. But a point that's in view can always be moved a
// little along its edge, so that it's still in view and its line touches no corner.
import ../geometry { Point, Segment, side }
import ../sight { EdgePoint, blocks, side_of_edge_point }
import ../spans { Fraction, Span, is_in_gap, is_in_shadow, is_on_edge, precedes }
import ./crossings {
  cut_by, is_modest, is_real, largest_side, misses_corners, side_is_limited, side_is_linear,
}

// Its numbers are no larger than those of a `mark`.
spec fn is_mark(at: Fraction) -> Bool { is_on_edge(at) and at.bottom <= 2 * largest_side }

spec fn surrounds(span: Span, at: Fraction) -> Bool {
  is_mark(span.from)
    and is_mark(span.to)
    and precedes(span.from, span.to)
    and is_in_shadow(at, span)
}

// Where something that runs evenly from `start` to `end` changes its sign, or 0 if it doesn't.
spec fn root(start: Int, end: Int) -> Fraction {
  require -largest_side <= start <= largest_side and -largest_side <= end <= largest_side
  claim is_mark(result)

  if start < 0 < end { return Fraction { top: -start, bottom: end - start } }
  if end < 0 < start { return Fraction { top: start, bottom: start - end } }
  Fraction { top: 0, bottom: 1 }
}

// Where an edge passes from one side of the line through a and b to the other.
spec fn mark(a: Point, b: Point, edge: Segment) -> Fraction {
  claim is_mark(result)

  proof side_is_limited(a, b, edge.from)
  proof side_is_limited(a, b, edge.to)

  root(side(a, b, edge.from), side(a, b, edge.to))
}

spec fn trimmed(span: Span, at: Fraction, limit: Fraction) -> Span {
  opaque

  require surrounds(span, at) and is_mark(limit)
  claim surrounds(result, at) and not is_in_gap(limit, result)
  claim every other: Fraction {
    if is_in_gap(other, result) { is_in_gap(other, span) }
  }

  if not is_in_gap(limit, span) { return span }
  if precedes(at, limit) { Span { ..span, to: limit } } else { Span { ..span, from: limit } }
}

// None of the three lines that bound the wall's wedge passes through the span.
spec fn is_unmarked(span: Span, wall: Segment, eye: Point, edge: Segment) -> Bool {
  not is_in_gap(mark(eye, wall.from, edge), span)
    and not is_in_gap(mark(wall.to, eye, edge), span)
    and not is_in_gap(mark(wall.to, wall.from, edge), span)
}

// A span of edge round the point, in which no wedge begins or ends.
spec fn leeway(eye: Point, point: EdgePoint, walls: [Segment]) -> Span {
  require is_on_edge(point.at)
  claim surrounds(result, point.at)
  claim every wall in walls { is_unmarked(result, wall, eye, point.edge) }

  wall = walls.first()
    else return Span { from: Fraction { top: 0, bottom: 1 }, to: Fraction { top: 1, bottom: 1 } }
  rest = leeway(eye, point, walls[1..])
  once = trimmed(rest, point.at, mark(eye, wall.from, point.edge))
  twice = trimmed(once, point.at, mark(wall.to, eye, point.edge))
  trimmed(twice, point.at, mark(wall.to, wall.from, point.edge))
}

// Adding the tops and the bottoms keeps the numbers smaller than taking the middle would.
spec fn inside(span: Span) -> Fraction {
  opaque

  require is_mark(span.from) and is_mark(span.to) and precedes(span.from, span.to)
  claim is_in_gap(result, span) and 0 < result.top < result.bottom <= 4 * largest_side

  Fraction { top: span.from.top + span.to.top, bottom: span.from.bottom + span.to.bottom }
}

proof fn signs_hold(start: Int, end: Int, span: Span, at: Fraction, near: Fraction) {
  require -largest_side <= start <= largest_side and -largest_side <= end <= largest_side
  require not is_in_gap(root(start, end), span) and is_in_shadow(at, span) and is_in_gap(near, span)
  require is_on_edge(at) and 0 < near.top < near.bottom

  spec was = start * (at.bottom - at.top) + end * at.top
  spec now = start * (near.bottom - near.top) + end * near.top
  claim if was < 0 { now < 0 }
  claim if was > 0 { now > 0 }
  claim if now == 0 { start == 0 and end == 0 }

  spec limit = root(start, end)
  prove (precedes(limit, near) and not precedes(at, limit))
    or (precedes(near, limit) and not precedes(limit, at))
}

proof fn sides_hold(a: Point, b: Point, span: Span, point: EdgePoint) {
  require is_on_edge(point.at)
    and surrounds(span, point.at)
    and not is_in_gap(mark(a, b, point.edge), span)

  spec was = side_of_edge_point(a, b, point)
  spec now = side_of_edge_point(a, b, EdgePoint { ..point, at: inside(span) })
  claim if was < 0 { now < 0 }
  claim if was > 0 { now > 0 }
  claim if now == 0 {
    side(a, b, point.edge.from) == 0 and side(a, b, point.edge.to) == 0
  }

  signs_hold(side(a, b, point.edge.from), side(a, b, point.edge.to), span, point.at, inside(span))
}

proof fn in_line_is_edge_on(eye: Point, corner: Point, edge: Segment) {
  claim if corner != eye and side(eye, corner, edge.from) == 0 and side(eye, corner, edge.to) == 0 {
    side(edge.from, edge.to, eye) == 0
  }
}

proof fn a_small_step_is_harmless(wall: Segment, eye: Point, span: Span, point: EdgePoint) {
  require is_on_edge(point.at)
    and surrounds(span, point.at)
    and is_unmarked(span, wall, eye, point.edge)
  require side(point.edge.from, point.edge.to, eye) != 0

  spec near = EdgePoint { ..point, at: inside(span) }
  claim if blocks(wall, eye, near) { blocks(wall, eye, point) }
  claim misses_corners(wall, eye, near)

  sides_hold(eye, wall.from, span, point)
  sides_hold(wall.to, eye, span, point)
  sides_hold(wall.to, wall.from, span, point)
  in_line_is_edge_on(eye, wall.from, point.edge)
  in_line_is_edge_on(eye, wall.to, point.edge)
}

proof fn a_line_meets_its_own_edge(eye: Point, point: EdgePoint) {
  require is_on_edge(point.at) and side(point.edge.from, point.edge.to, eye) != 0
  claim blocks(point.edge, eye, point)
}

pub spec fn off_the_corners(eye: Point, point: EdgePoint, walls: [Segment]) -> EdgePoint {
  require is_on_edge(point.at) and side(point.edge.from, point.edge.to, eye) != 0
  claim result.edge == point.edge and is_modest(result) and blocks(result.edge, eye, result)
  claim every wall in walls {
    misses_corners(wall, eye, result) and if blocks(wall, eye, result) { blocks(wall, eye, point) }
  }

  span = leeway(eye, point, walls)
  near = EdgePoint { ..point, at: inside(span) }
  proof a_line_meets_its_own_edge(eye, near)
  prove every wall in walls {
    misses_corners(wall, eye, near) and if blocks(wall, eye, near) { blocks(wall, eye, point) }
  } by {
    a_small_step_is_harmless(wall, eye, span, point)
  }

  near
}
