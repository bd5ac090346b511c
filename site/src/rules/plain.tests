// A plain model of the geometry, in floats, for tests to compare with. It calls none of the code
// that decides what's hidden or what overlaps.
import math { pi }
import ./geometry { Point, Segment }
import ./vec { Vec }

// Solves for where the two lines cross, in floats, as a textbook would. A positive `slack` makes
// both a little longer and a negative one shorter, so that rounding doesn't decide a near miss.
pub fn crosses(eye: Vec, target: Vec, wall: Segment, slack: F64) -> Bool {
  (ray, run, gap) = (target - eye, Vec.at(wall.to) - Vec.at(wall.from), Vec.at(wall.from) - eye)
  area = ray.x * run.y - ray.y * run.x
  along_ray = (gap.x * run.y - gap.y * run.x) / area
  along_wall = (gap.x * ray.y - gap.y * ray.x) / area
  -slack <= along_ray <= 1.0 + slack and -slack <= along_wall <= 1.0 + slack
}

pub fn is_hidden(eye: Point, target: Vec, walls: [Segment]) -> Bool {
  walls.any(wall => crosses(Vec.at(eye), target, wall, 1e-9))
}

pub fn is_clear(eye: Point, target: Vec, walls: [Segment]) -> Bool {
  not walls.any(wall => crosses(Vec.at(eye), target, wall, -1e-9))
}

// Seen from inside, the edges add up to a full turn, and from outside to none.
pub fn is_inside(point: Vec, outline: [Segment]) -> Bool {
  var turned = 0.0
  for edge in outline {
    (from, to) = (Vec.at(edge.from) - point, Vec.at(edge.to) - point)
    turned += (from.x * to.y - from.y * to.x).atan2(from.x * to.x + from.y * to.y)
  }

  turned.abs() > pi
}

pub fn distance_to_line(point: Vec, from: Vec, to: Vec) -> F64 {
  (run, offset) = (to - from, point - from)
  along = (offset.x * run.x + offset.y * run.y) / run.length()
  if along <= 0.0 { return point.distance(from) }
  if along >= run.length() { return point.distance(to) }
  (offset.x * run.y - offset.y * run.x).abs() / run.length()
}

pub fn distance_to_any(point: Vec, edges: [Segment]) -> F64 {
  edges.map(edge => distance_to_line(point, Vec.at(edge.from), Vec.at(edge.to))).min()
    else F64.infinity()
}
