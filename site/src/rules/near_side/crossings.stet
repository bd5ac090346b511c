// Where a sight line crosses an outline, and why nothing hides the first such place.
import ../geometry { Point, Segment, is_untangled, separates, side }
import ../sight { Spot, blocks, is_in_plain_view, is_in_view, side_of_spot }
import ../spans { Fraction, is_on_edge }

pub const largest_side = 8 * geometry.farthest * geometry.farthest

pub proof fn side_is_linear(a: Point, b: Point, spot: Spot) {
  claim side_of_spot(a, b, spot)
    == side(a, b, spot.edge.from) * (spot.at.bottom - spot.at.top)
      + side(a, b, spot.edge.to) * spot.at.top
}

pub proof fn side_is_limited(a: Point, b: Point, point: Point) {
  claim -largest_side <= side(a, b, point) <= largest_side
}

// Its numbers are small enough that the crossings on the line to it still fit in a Fraction.
pub spec fn is_modest(spot: Spot) -> Bool {
  is_on_edge(spot.at) and spot.at.bottom <= 4 * largest_side
}

proof fn side_of_spot_is_limited(a: Point, b: Point, spot: Spot) {
  require is_modest(spot)
  claim -4 * largest_side * largest_side
    <= side_of_spot(a, b, spot)
    <= 4 * largest_side * largest_side

  side_is_linear(a, b, spot)
}

// Whichever way a wall runs, this times a `side` of it is positive on the eye's side.
spec fn sign(wall: Segment, eye: Point) -> Int {
  if side(wall.from, wall.to, eye) > 0 { 1 } else { -1 }
}

// A wall cuts a sight line into the parts `before` and `behind` it, and the line cuts the wall into
// a `head` and a `tail`. Each pair is in proportion to those lengths.
pub spec data Cut { before: Int, behind: Int, head: Int, tail: Int }

pub spec fn is_real(cut: Cut) -> Bool {
  cut.before > 0 and cut.behind >= 0 and cut.head >= 0 and cut.tail >= 0
}

spec fn is_no_farther(a: Cut, b: Cut) -> Bool { a.before * b.behind <= b.before * a.behind }

pub spec fn cut_by(wall: Segment, eye: Point, spot: Spot) -> Cut {
  claim is_real(result) == blocks(wall, eye, spot)
  claim if is_real(result) { result.head + result.tail > 0 }

  Cut {
    before: sign(wall, eye) * side(wall.from, wall.to, eye),
    behind: sign(wall, eye) * side_of_spot(wall.to, wall.from, spot),
    head: sign(wall, eye) * side_of_spot(eye, wall.from, spot),
    tail: sign(wall, eye) * side_of_spot(wall.to, eye, spot),
  }
}

// Where the line to a spot crosses an edge.
pub spec fn crossing(edge: Segment, eye: Point, spot: Spot) -> Spot {
  require is_modest(spot) and blocks(edge, eye, spot)
  claim result.edge == edge and is_on_edge(result.at)

  proof side_of_spot_is_limited(eye, edge.from, spot)
  proof side_of_spot_is_limited(edge.to, eye, spot)

  cut = cut_by(edge, eye, spot)
  Spot { edge, at: Fraction { top: cut.head, bottom: cut.head + cut.tail } }
}

proof fn a_crossing_is_on_the_line(edge: Segment, eye: Point, spot: Spot, a: Point, b: Point) {
  require is_modest(spot) and blocks(edge, eye, spot)

  spec cut = cut_by(edge, eye, spot)
  claim side_of_spot(a, b, crossing(edge, eye, spot))
    == cut.tail * side(a, b, edge.from) + cut.head * side(a, b, edge.to)
  claim cut.tail * side(a, b, edge.from) + cut.head * side(a, b, edge.to)
    == cut.before * side_of_spot(a, b, spot) + cut.behind * side(a, b, eye)
}

// How a wall cuts a line that's been stopped short, at the cut `end`.
spec fn shortened(cut: Cut, end: Cut) -> Cut {
  claim if is_real(end) and is_real(result) { is_real(cut) and is_no_farther(cut, end) }

  Cut {
    before: cut.before,
    behind: end.before * cut.behind - end.behind * cut.before,
    head: end.before * cut.head,
    tail: end.before * cut.tail,
  }
}

pub proof fn what_hides_a_crossing(wall: Segment, edge: Segment, eye: Point, spot: Spot) {
  require is_modest(spot) and blocks(edge, eye, spot)
  claim if blocks(wall, eye, crossing(edge, eye, spot)) {
    blocks(wall, eye, spot) and is_no_farther(cut_by(wall, eye, spot), cut_by(edge, eye, spot))
  }

  prove cut_by(wall, eye, crossing(edge, eye, spot))
      == shortened(cut_by(wall, eye, spot), cut_by(edge, eye, spot)) by {
    a_crossing_is_on_the_line(edge, eye, spot, eye, wall.from)
    a_crossing_is_on_the_line(edge, eye, spot, wall.to, eye)
    a_crossing_is_on_the_line(edge, eye, spot, wall.to, wall.from)
  }
}

pub spec fn misses_corners(edge: Segment, eye: Point, spot: Spot) -> Bool {
  cut = cut_by(edge, eye, spot)
  not is_real(cut) or (cut.head > 0 and cut.tail > 0)
}

proof fn side_of_a_crossing(edge: Segment, eye: Point, spot: Spot, p: Point, q: Point) {
  require is_modest(spot) and blocks(edge, eye, spot) and misses_corners(edge, eye, spot)

  spec start = side(p, q, edge.from)
  spec end = side(p, q, edge.to)
  spec between = side_of_spot(p, q, crossing(edge, eye, spot))
  claim if start >= 0 and end >= 0 { between >= start + end }
  claim if start <= 0 and end <= 0 { between <= start + end }

  a_crossing_is_on_the_line(edge, eye, spot, p, q)
}

// Two crossings that are equally far are the same place, so no line can run between them.
proof fn there_is_no_tie(a: Segment, b: Segment, eye: Point, spot: Spot, p: Point, q: Point) {
  require is_modest(spot) and blocks(a, eye, spot) and blocks(b, eye, spot)
  require misses_corners(a, eye, spot) and misses_corners(b, eye, spot)

  spec first = cut_by(a, eye, spot)
  spec second = cut_by(b, eye, spot)
  claim if is_no_farther(first, second) and is_no_farther(second, first) {
    not separates(p, q, a, b)
  }

  a_crossing_is_on_the_line(a, eye, spot, p, q)
  a_crossing_is_on_the_line(b, eye, spot, p, q)
  side_of_a_crossing(a, eye, spot, p, q)
  side_of_a_crossing(b, eye, spot, p, q)
  equal_cuts_agree(first, second, side_of_spot(p, q, spot), side(p, q, eye))
}

proof fn equal_cuts_agree(a: Cut, b: Cut, at_spot: Int, at_eye: Int) {
  require is_real(a) and is_real(b)

  spec at_a = a.before * at_spot + a.behind * at_eye
  spec at_b = b.before * at_spot + b.behind * at_eye
  claim if is_no_farther(a, b) and is_no_farther(b, a) {
    (at_a > 0) == (at_b > 0) and (at_a < 0) == (at_b < 0)
  }
}

proof fn nearness_is_transitive(a: Cut, b: Cut, c: Cut) {
  require is_real(a) and is_real(b) and is_real(c)
  claim if is_no_farther(a, b) and is_no_farther(b, c) { is_no_farther(a, c) }
}

// The first edge that the line to a spot meets, which may be the spot's own.
spec fn nearest(edges: [Segment], eye: Point, spot: Spot) -> Segment {
  require blocks(spot.edge, eye, spot)
  claim (result == spot.edge or edges.has(result)) and blocks(result, eye, spot)
  claim every edge in edges {
    if blocks(edge, eye, spot) {
      is_no_farther(cut_by(result, eye, spot), cut_by(edge, eye, spot))
    }
  }

  first = edges.first() else return spot.edge
  best = nearest(edges[1..], eye, spot)
  if not blocks(first, eye, spot)
      or is_no_farther(cut_by(best, eye, spot), cut_by(first, eye, spot)) {
    return best
  }

  prove every edge in edges[1..] {
    if blocks(edge, eye, spot) {
      is_no_farther(cut_by(first, eye, spot), cut_by(edge, eye, spot))
    }
  } by {
    nearness_is_transitive(
      cut_by(first, eye, spot),
      cut_by(best, eye, spot),
      cut_by(edge, eye, spot),
    )
  }

  first
}

pub spec fn first_crossing(eye: Point, spot: Spot, outline: [Segment], walls: [Segment]) -> Spot {
  require is_untangled(outline) and outline.has(spot.edge) and is_modest(spot)
  require blocks(spot.edge, eye, spot) and is_in_view(eye, spot, walls)
  require every edge in outline { misses_corners(edge, eye, spot) }
  claim is_in_plain_view(eye, result, outline, walls)

  front = nearest(outline, eye, spot)
  near = crossing(front, eye, spot)
  prove every wall in walls { not blocks(wall, eye, near) } by {
    what_hides_a_crossing(wall, front, eye, spot)
  }

  prove every edge in outline {
    if blocks(edge, eye, near) { edge == front }
  } by {
    what_hides_a_crossing(edge, front, eye, spot)
    prove every p: Point {
      every q: Point { not separates(p, q, edge, front) }
    } by {
      there_is_no_tie(edge, front, eye, spot, p, q)
    }
  }

  near
}
