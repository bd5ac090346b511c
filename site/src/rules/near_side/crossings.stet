// Where a sight line crosses an outline, and why nothing hides the first such place.
import ../geometry { Point, Segment, is_untangled, separates, side }
import ../sight { EdgePoint, blocks, is_in_plain_view, is_in_view, side_of_edge_point }
import ../spans { Fraction, is_on_edge }

pub const largest_side = 8 * geometry.farthest * geometry.farthest

pub proof fn side_is_linear(a: Point, b: Point, point: EdgePoint) {
  claim side_of_edge_point(a, b, point)
    == side(a, b, point.edge.from) * (point.at.bottom - point.at.top)
      + side(a, b, point.edge.to) * point.at.top
}

pub proof fn side_is_limited(a: Point, b: Point, point: Point) {
  claim -largest_side <= side(a, b, point) <= largest_side
}

// Its numbers are small enough that the crossings on the line to it still fit in a Fraction.
pub spec fn is_modest(point: EdgePoint) -> Bool {
  is_on_edge(point.at) and point.at.bottom <= 4 * largest_side
}

proof fn side_of_edge_point_is_limited(a: Point, b: Point, point: EdgePoint) {
  require is_modest(point)
  claim -4 * largest_side * largest_side
    <= side_of_edge_point(a, b, point)
    <= 4 * largest_side * largest_side

  side_is_linear(a, b, point)
}

// Whichever way a wall runs, this times a `side` of it is positive on the eye's side.
spec fn sign(wall: Segment, eye: Point) -> Int {
  if side(wall.from, wall.to, eye) > 0 { 1 } else { -1 }
}

// A wall cuts a sight line into the parts `before` and `behind` it, and the line cuts the wall into
// a `head` and a `tail`. Each pair is in proportion to those lengths.
pub spec data Cut { before: Int, behind: Int, head: Int, tail: Int }

pub spec fn is_real(cut: Cut) -> Bool {
  cut.before > 0 and cut.behind >= 0 and cut.head >= 0 and cut.tail >= 0
}

spec fn is_no_farther(a: Cut, b: Cut) -> Bool { a.before * b.behind <= b.before * a.behind }

pub spec fn cut_by(wall: Segment, eye: Point, point: EdgePoint) -> Cut {
  claim is_real(result) == blocks(wall, eye, point)
  claim if is_real(result) { result.head + result.tail > 0 }

  Cut {
    before: sign(wall, eye) * side(wall.from, wall.to, eye),
    behind: sign(wall, eye) * side_of_edge_point(wall.to, wall.from, point),
    head: sign(wall, eye) * side_of_edge_point(eye, wall.from, point),
    tail: sign(wall, eye) * side_of_edge_point(wall.to, eye, point),
  }
}

// Where the line to a point crosses an edge.
pub spec fn crossing(edge: Segment, eye: Point, point: EdgePoint) -> EdgePoint {
  require is_modest(point) and blocks(edge, eye, point)
  claim result.edge == edge and is_on_edge(result.at)

  proof side_of_edge_point_is_limited(eye, edge.from, point)
  proof side_of_edge_point_is_limited(edge.to, eye, point)

  cut = cut_by(edge, eye, point)
  EdgePoint { edge, at: Fraction { top: cut.head, bottom: cut.head + cut.tail } }
}

proof fn a_crossing_is_on_the_line(
  edge: Segment,
  eye: Point,
  point: EdgePoint,
  a: Point,
  b: Point,
) {
  require is_modest(point) and blocks(edge, eye, point)

  spec cut = cut_by(edge, eye, point)
  claim side_of_edge_point(a, b, crossing(edge, eye, point))
    == cut.tail * side(a, b, edge.from) + cut.head * side(a, b, edge.to)
  claim cut.tail * side(a, b, edge.from) + cut.head * side(a, b, edge.to)
    == cut.before * side_of_edge_point(a, b, point) + cut.behind * side(a, b, eye)
}

// How a wall cuts a line that's been stopped short, at the cut `end`.
spec fn shortened(cut: Cut, end: Cut) -> Cut {
  claim if is_real(end) and is_real(result) { is_real(cut) and is_no_farther(cut, end) }

  Cut {
    before: cut.before,
    behind: end.before * cut.behind - end.behind * cut.before,
    head: end.before * cut.head,
    tail: end.before * cut.tail,
  }
}

pub proof fn what_hides_a_crossing(wall: Segment, edge: Segment, eye: Point, point: EdgePoint) {
  require is_modest(point) and blocks(edge, eye, point)
  claim if blocks(wall, eye, crossing(edge, eye, point)) {
    blocks(wall, eye, point) and is_no_farther(cut_by(wall, eye, point), cut_by(edge, eye, point))
  }

  prove cut_by(wall, eye, crossing(edge, eye, point))
      == shortened(cut_by(wall, eye, point), cut_by(edge, eye, point)) by {
    a_crossing_is_on_the_line(edge, eye, point, eye, wall.from)
    a_crossing_is_on_the_line(edge, eye, point, wall.to, eye)
    a_crossing_is_on_the_line(edge, eye, point, wall.to, wall.from)
  }
}

pub spec fn misses_corners(edge: Segment, eye: Point, point: EdgePoint) -> Bool {
  cut = cut_by(edge, eye, point)
  not is_real(cut) or (cut.head > 0 and cut.tail > 0)
}

proof fn side_of_a_crossing(edge: Segment, eye: Point, point: EdgePoint, p: Point, q: Point) {
  require is_modest(point) and blocks(edge, eye, point) and misses_corners(edge, eye, point)

  spec start = side(p, q, edge.from)
  spec end = side(p, q, edge.to)
  spec between = side_of_edge_point(p, q, crossing(edge, eye, point))
  claim if start >= 0 and end >= 0 { between >= start + end }
  claim if start <= 0 and end <= 0 { between <= start + end }

  a_crossing_is_on_the_line(edge, eye, point, p, q)
}

// Two crossings that are equally far are the same place, so no line can run between them.
proof fn there_is_no_tie(a: Segment, b: Segment, eye: Point, point: EdgePoint, p: Point, q: Point) {
  require is_modest(point) and blocks(a, eye, point) and blocks(b, eye, point)
  require misses_corners(a, eye, point) and misses_corners(b, eye, point)

  spec first = cut_by(a, eye, point)
  spec second = cut_by(b, eye, point)
  claim if is_no_farther(first, second) and is_no_farther(second, first) {
    not separates(p, q, a, b)
  }

  a_crossing_is_on_the_line(a, eye, point, p, q)
  a_crossing_is_on_the_line(b, eye, point, p, q)
  side_of_a_crossing(a, eye, point, p, q)
  side_of_a_crossing(b, eye, point, p, q)
  equal_cuts_agree(first, second, side_of_edge_point(p, q, point), side(p, q, eye))
}

proof fn equal_cuts_agree(a: Cut, b: Cut, at_point: Int, at_eye: Int) {
  require is_real(a) and is_real(b)

  spec at_a = a.before * at_point + a.behind * at_eye
  spec at_b = b.before * at_point + b.behind * at_eye
  claim if is_no_farther(a, b) and is_no_farther(b, a) {
    (at_a > 0) == (at_b > 0) and (at_a < 0) == (at_b < 0)
  }
}

proof fn nearness_is_transitive(a: Cut, b: Cut, c: Cut) {
  require is_real(a) and is_real(b) and is_real(c)
  claim if is_no_farther(a, b) and is_no_farther(b, c) { is_no_farther(a, c) }
}

// The first edge that the line to a point meets, which may be the point's own.
spec fn nearest(edges: [Segment], eye: Point, point: EdgePoint) -> Segment {
  require blocks(point.edge, eye, point)
  claim (result == point.edge or edges.has(result)) and blocks(result, eye, point)
  claim every edge in edges {
    if blocks(edge, eye, point) {
      is_no_farther(cut_by(result, eye, point), cut_by(edge, eye, point))
    }
  }

  first = edges.first() else return point.edge
  best = nearest(edges[1..], eye, point)
  if not blocks(first, eye, point)
      or is_no_farther(cut_by(best, eye, point), cut_by(first, eye, point)) {
    return best
  }

  prove every edge in edges[1..] {
    if blocks(edge, eye, point) {
      is_no_farther(cut_by(first, eye, point), cut_by(edge, eye, point))
    }
  } by {
    nearness_is_transitive(
      cut_by(first, eye, point),
      cut_by(best, eye, point),
      cut_by(edge, eye, point),
    )
  }

  first
}

pub spec fn first_crossing(
  eye: Point,
  point: EdgePoint,
  outline: [Segment],
  walls: [Segment],
) -> EdgePoint {
  require is_untangled(outline) and outline.has(point.edge) and is_modest(point)
  require blocks(point.edge, eye, point) and is_in_view(eye, point, walls)
  require every edge in outline { misses_corners(edge, eye, point) }
  claim is_in_plain_view(eye, result, outline, walls)

  front = nearest(outline, eye, point)
  near = crossing(front, eye, point)
  prove every wall in walls { not blocks(wall, eye, near) } by {
    what_hides_a_crossing(wall, front, eye, point)
  }

  prove every edge in outline {
    if blocks(edge, eye, near) { edge == front }
  } by {
    what_hides_a_crossing(edge, front, eye, point)
    prove every p: Point {
      every q: Point { not separates(p, q, edge, front) }
    } by {
      there_is_no_tie(edge, front, eye, point, p, q)
    }
  }

  near
}
