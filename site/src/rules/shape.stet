// Solid outlines: where they lie, and whether they touch.
import ./geometry { Coordinate, Point, Segment, farthest, side }
import ./vec { Vec }

pub type Degrees = Int where 0 <= it < 360

pub fn degrees(angle: Int) -> Degrees { angle.floor_mod(360) }

pub data Pose { at: Point, angle: Degrees }

pub fn Pose.new(x: Coordinate, y: Coordinate, angle: Degrees) -> Pose {
  Pose { at: Point(x, y), angle }
}

pub fn Pose.radians(self) -> F64 { F64(@angle).to_radians() }

// Where a point of a thing's own drawing lies on the seabed.
pub fn Pose.place(self, local: Vec) -> Point {
  turn = Vec.toward(@radians())
  turned = Vec(local.x * turn.x - local.y * turn.y, local.x * turn.y + local.y * turn.x)
  (Vec.at(@at) + turned).nearest_point()
}

// `low` and `high` are the corners of the box round it.
pub data Shape { edges: List<Segment>, low: Point, high: Point }

pub fn Shape.new(corners: [Point]) -> Shape {
  var low = Point(farthest, farthest), high = Point(-farthest, -farthest)
  for corner in corners {
    low = Point(min(low.x, corner.x), min(low.y, corner.y))
    high = Point(max(high.x, corner.x), max(high.y, corner.y))
  }

  Shape { edges: geometry.edges(corners), low, high }
}

// A point is inside if it's on the outline, or a ray from it crosses that an odd number of times.
pub fn Shape.contains(self, point: Point) -> Bool {
  if @is_crossed_by(Segment { from: point, to: point }) { return true }
  crossings = @edges.count(edge => {
    is_level = (edge.from.y > point.y) != (edge.to.y > point.y)
    is_level and (side(edge.from, edge.to, point) > 0) == (edge.to.y > point.y)
  })

  crossings % 2 == 1
}

// This is zero for a point that's inside.
pub fn Shape.distance(self, point: Point) -> F64 {
  if @contains(point) { return 0.0 }
  @edges.map(edge => Vec.at(point).distance_to_edge(edge)).min() else F64.infinity()
}

pub fn Shape.is_crossed_by(self, line: Segment) -> Bool { @edges.any(edge => touch(edge, line)) }

pub fn Shape.overlaps(self, other: Shape) -> Bool {
  if @high.x < other.low.x or other.high.x < @low.x { return false }
  if @high.y < other.low.y or other.high.y < @low.y { return false }
  other.edges.any(edge => @is_crossed_by(edge))
    or @contains(other.edges[0].from)
    or other.contains(@edges[0].from)
}

fn touch(a: Segment, b: Segment) -> Bool {
  reaches(a, b) and reaches(b, a) and straddles(a, b) and straddles(b, a)
}

fn reaches(a: Segment, b: Segment) -> Bool {
  max(a.from.x, a.to.x) >= min(b.from.x, b.to.x) and max(a.from.y, a.to.y) >= min(b.from.y, b.to.y)
}

fn straddles(a: Segment, b: Segment) -> Bool {
  side(a.from, a.to, b.from) * side(a.from, a.to, b.to) <= 0
}
