// If an edge points straight at the eye and some of it is in view, then so is its nearer corner.
// That's on the next edge too, and so on until the outline turns or comes to the eye.
import ../geometry { Point, Segment, is_simple, leads_on, other_end, reach, side }
import ../sight { EdgePoint, blocks, is_in_view, side_of_edge_point }
import ../spans { Fraction, is_on_edge }
import ./crossings { side_is_linear }

pub spec fn is_edge_on(edge: Segment, eye: Point) -> Bool { side(edge.from, edge.to, eye) == 0 }

pub spec fn is_alongside(edge: Segment, point: Point) -> Bool {
  0 <= reach(edge, point) <= reach(edge, edge.to)
}

pub spec fn closest(edge: Segment, eye: Point) -> EdgePoint {
  require edge.from != edge.to
  claim is_on_edge(result.at)

  length = reach(edge, edge.to)
  EdgePoint { edge, at: Fraction { top: max(0, min(reach(edge, eye), length)), bottom: length } }
}

// Something runs evenly along an edge from `start` to `end`. The eye is `way / length` along it.
proof fn it_grows_away_from_the_eye(
  start: Int,
  end: Int,
  at: Fraction,
  way: Int,
  length: Int,
  at_eye: Int,
) {
  require is_on_edge(at)
    and length > 0
    and at_eye <= 0
    and at_eye * length == start * (length - way) + end * way

  spec top = max(0, min(way, length))
  claim if start * (length - top) + end * top >= 0 {
    if top == way { at_eye == 0 } else { start * (at.bottom - at.top) + end * at.top >= 0 }
  }
}

proof fn side_of_the_closest(eye: Point, point: EdgePoint, a: Point, b: Point) {
  require point.edge.from != point.edge.to and is_edge_on(point.edge, eye) and is_on_edge(point.at)
  require side(a, b, eye) <= 0
  claim if side_of_edge_point(a, b, closest(point.edge, eye)) >= 0 {
    if is_alongside(point.edge, eye) {
      side(a, b, eye) == 0
    } else {
      side_of_edge_point(a, b, point) >= 0
    }
  }

  side_is_linear(a, b, closest(point.edge, eye))
  it_grows_away_from_the_eye(
    side(a, b, point.edge.from),
    side(a, b, point.edge.to),
    point.at,
    reach(point.edge, eye),
    reach(point.edge, point.edge.to),
    side(a, b, eye),
  )
}

pub proof fn what_hides_the_closest(wall: Segment, eye: Point, point: EdgePoint) {
  require point.edge.from != point.edge.to and is_edge_on(point.edge, eye) and is_on_edge(point.at)
  claim if blocks(wall, eye, closest(point.edge, eye)) {
    blocks(wall, eye, point) and not is_alongside(point.edge, eye)
  }

  spec first = if side(wall.from, wall.to, eye) > 0 { wall.from } else { wall.to }
  spec second = if side(wall.from, wall.to, eye) > 0 { wall.to } else { wall.from }
  side_of_the_closest(eye, point, eye, first)     // One border of the wall's wedge.
  side_of_the_closest(eye, point, second, eye)    // The other.
  side_of_the_closest(eye, point, second, first)  // The wall itself.
}

spec fn is_at(point: EdgePoint, corner: Point) -> Bool {
  (point.at.top == 0 and point.edge.from == corner)
    or (point.at.top == point.at.bottom and point.edge.to == corner)
}

proof fn side_of_a_corner(point: EdgePoint, corner: Point, a: Point, b: Point) {
  require is_at(point, corner)
  claim (side_of_edge_point(a, b, point) >= 0) == (side(a, b, corner) >= 0)
}

proof fn a_corner_is_one_place(
  wall: Segment,
  eye: Point,
  one: EdgePoint,
  other: EdgePoint,
  corner: Point,
) {
  require is_at(one, corner) and is_at(other, corner)
  claim blocks(wall, eye, one) == blocks(wall, eye, other)

  prove every a: Point {
    every b: Point {
      (side_of_edge_point(a, b, one) >= 0) == (side_of_edge_point(a, b, other) >= 0)
    }
  } by {
    side_of_a_corner(one, corner, a, b)
    side_of_a_corner(other, corner, a, b)  // Both are on the same side as the corner.
  }
}

pub spec fn points_at(edge: Segment, eye: Point) -> Bool {
  is_edge_on(edge, eye) and not is_alongside(edge, eye)
}

spec fn nearer_corner(edge: Segment, eye: Point) -> Point {
  if reach(edge, eye) < 0 { edge.from } else { edge.to }
}

spec fn distance_squared(a: Point, b: Point) -> Int {
  claim result >= 0

  reach(Segment { from: a, to: b }, b)
}

// The outline runs from `back` to `corner` toward the eye, and goes on to `ahead` in the same line.
proof fn it_heads_for_the_eye(back: Point, corner: Point, ahead: Point, eye: Point) {
  spec behind = Segment { from: corner, to: back }
  spec onward = Segment { from: corner, to: ahead }

  require side(corner, back, eye) == 0 and reach(behind, eye) < 0 and side(corner, ahead, eye) == 0
  require side(corner, back, ahead) != 0 or reach(behind, ahead) < 0

  claim reach(onward, eye) > 0

  two_negatives(
    reach(onward, eye),
    distance_squared(corner, back),
    reach(behind, eye),
    reach(behind, ahead),
  )
}

proof fn two_negatives(share: Int, scale: Int, a: Int, b: Int) {
  require a < 0 and b < 0 and scale >= 0 and share * scale == a * b
  claim share > 0
}

proof fn each_step_gets_nearer(next: Segment, edge: Segment, eye: Point) {
  spec corner = nearer_corner(edge, eye)

  require points_at(edge, eye) and points_at(next, eye) and leads_on(next, edge, corner)

  claim distance_squared(nearer_corner(next, eye), eye) < distance_squared(corner, eye)

  it_heads_for_the_eye(other_end(edge, corner), corner, other_end(next, corner), eye)
}

pub spec fn round_the_corner(
  eye: Point,
  point: EdgePoint,
  outline: [Segment],
  walls: [Segment],
) -> EdgePoint {
  require is_simple(outline) and outline.has(point.edge) and points_at(point.edge, eye)
  require is_on_edge(point.at) and is_in_view(eye, point, walls)
  claim outline.has(result.edge) and not points_at(result.edge, eye)
  claim is_on_edge(result.at) and is_in_view(eye, result, walls)
  decreases distance_squared(nearer_corner(point.edge, eye), eye)

  corner = nearer_corner(point.edge, eye)
  next = outline.first_where(edge => leads_on(edge, point.edge, corner)) else return point
  near = EdgePoint {
    edge: next,
    at: Fraction { top: if next.from == corner { 0 } else { 1 }, bottom: 1 },
  }

  prove every wall in walls { not blocks(wall, eye, near) } by {
    what_hides_the_closest(wall, eye, point)
    a_corner_is_one_place(wall, eye, near, closest(point.edge, eye), corner)
  }

  if not points_at(next, eye) { return near }
  proof each_step_gets_nearer(next, point.edge, eye)
  round_the_corner(eye, near, outline, walls)
}
