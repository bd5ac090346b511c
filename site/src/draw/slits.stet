// The water that a swimmer glimpses between the ends of its route.
//
// Take a point that some spot can see, and slide the eye from there toward one end. Either it gets
// there, or its sight line comes up against a corner of the scenery first. So what a route sees is
// what its ends see, and a fan of water beyond each corner. The fans are only for drawing.
import ../rules/geometry { Point, Segment, side }
import ../rules/shape { Shape }
import ../rules/sight
import ../rules/vec { Vec }
import ../rules/watcher { Watcher }

// A ray this long leaves the sea, and a fan this wide is cut up so that its far side does too.
const ray_length = 4000.0
const widest_slice = 1.0

// Each fan is a polygon, and they all wind the same way.
pub fn fans(watchers: [Watcher], shapes: [Shape]) -> List<List<Vec>> {
  walls = shapes.flat_map(shape => shape.edges)
  var found = List<List<Vec>>()
  for watcher in watchers.filter(Watcher.swims) {
    spots = watcher.spots().map(Vec.at)
    for corner in shapes.flat_map(shape => grazed_corners(shape, watcher.route())) {
      // The spots stray a little from the route, so this takes the two that lie widest apart.
      (first, last) = Vec.at(corner).outermost(spots)
      span = Segment { from: first.nearest_point(), to: last.nearest_point() }
      for gap in sight.visible_parts(corner, span, walls) {
        (from, to) = (gap.on_edge().from.to_float(), gap.on_edge().to.to_float())
        found.push(fan_beyond(corner, Vec.along(span, from), Vec.along(span, to), walls))
      }
    }
  }

  found
}

// A sight line can only graze a corner that sticks out, with one wall in view and the other not.
fn grazed_corners(shape: Shape, route: Segment) -> List<Point> {
  var corners = List<Point>()
  for i, wall in shape.edges {
    next = shape.edges[(i + 1) % shape.edges.size]
    is_passed = facing(wall, route) * facing(next, route) < 1
    if is_passed and side(wall.from, wall.to, next.to) > 0 { corners.push(wall.to) }
  }

  corners
}

// 1 or -1 if every spot of the route is on that side of the wall's line, and otherwise 0.
fn facing(wall: Segment, route: Segment) -> Int {
  (from, to) = (side(wall.from, wall.to, route.from), side(wall.from, wall.to, route.to))
  if F64(min(from, to)) > wall.length() { return 1 }
  if F64(max(from, to)) < -wall.length() { -1 } else { 0 }
}

// The water past a corner, up to the next wall, that's seen from between two places.
fn fan_beyond(corner: Point, first: Vec, last: Vec, walls: [Segment]) -> List<Vec> {
  apex = Vec.at(corner)
  (left, right) = (apex - first, apex - last)
  ahead = walls.filter(wall => {
    (from, to) = (Vec.at(wall.from), Vec.at(wall.to))
    side(wall.from, wall.to, corner) != 0
      and max(from.side(first, apex), to.side(first, apex)) >= 0.0
      and min(from.side(last, apex), to.side(last, apex)) <= 0.0
  })

  // Between one corner's bearing and the next, the same wall is nearest.
  width = turn_between(left, right)
  ends = ahead.flat_map(wall => [Vec.at(wall.from), Vec.at(wall.to)])
  cuts = ends.map(end => turn_between(left, end - apex)) + [widest_slice, 2.0 * widest_slice]
  turns = (cuts.filter(turn => 0.0 < turn < width) + [0.0, width]).sorted()
  var fan: List<Vec> = [apex]
  for i in 1..turns.size {
    if turns[i - 1] == turns[i] { continue }
    (from, to) = (left.angle() + turns[i - 1], left.angle() + turns[i])
    middle = Vec.toward((from + to) / 2.0)
    nearest =
      ahead.filter(wall => is_hit(apex, middle, wall)).min_by(wall => reach(apex, middle, wall))
    for ray in [Vec.toward(from), Vec.toward(to)] {
      fan.push(apex + ray * (nearest.map(wall => reach(apex, ray, wall)) else ray_length))
    }
  }

  fan
}

fn turn_between(from: Vec, to: Vec) -> F64 {
  (from.x * to.y - from.y * to.x).atan2(from.x * to.x + from.y * to.y)
}

fn is_hit(apex: Vec, ray: Vec, wall: Segment) -> Bool {
  Vec.at(wall.from).side(apex, apex + ray) * Vec.at(wall.to).side(apex, apex + ray) <= 0.0
    and reach(apex, ray, wall) > 0.0
}

// How far a ray of one unit's length has to go to meet a wall's line.
fn reach(apex: Vec, ray: Vec, wall: Segment) -> F64 {
  (from, to) = (Vec.at(wall.from), Vec.at(wall.to))
  apex.side(from, to) / (apex.side(from, to) - (apex + ray).side(from, to))
}
