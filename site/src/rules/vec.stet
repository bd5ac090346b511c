// Positions between the grid's points, for turning and drawing. No verdict is worked out in these.
import ./geometry { Point, Segment, farthest }

pub data Vec { x: F64, y: F64 }
pub Vec is vector

pub fn Vec.new(x: F64, y: F64) -> Vec { Vec { x, y } }
pub fn Vec.at(point: Point) -> Vec { Vec(F64(point.x), F64(point.y)) }

// One unit in this direction. Angles run clockwise from the right, since y runs down.
pub fn Vec.toward(radians: F64) -> Vec { Vec(radians.cos(), radians.sin()) }

pub fn Vec.along(edge: Segment, share: F64) -> Vec { Vec.at(edge.from).mix(Vec.at(edge.to), share) }

pub fn Vec.length(self) -> F64 { (@x * @x + @y * @y).sqrt() }
pub fn Vec.distance(self, other: Vec) -> F64 { (self - other).length() }
pub fn Vec.angle(self) -> F64 { @y.atan2(@x) }
pub fn Vec.degrees(self) -> Int { @angle().to_degrees().round().to_int_clamped(-180, 180) }
pub fn Vec.mix(self, other: Vec, share: F64) -> Vec { self + (other - self) * share }
pub fn Vec.with_length(self, length: F64) -> Vec { Vec.toward(@angle()) * length }

// `geometry.side`, between the grid's points.
pub fn Vec.side(self, a: Vec, b: Vec) -> F64 { (b.x - a.x) * (@y - a.y) - (b.y - a.y) * (@x - a.x) }

// The two points that the rest all lie between, as seen from here.
pub fn Vec.outermost(self, points: [Vec]) -> (Vec, Vec) {
  var first = points[0], last = points[0]
  for point in points {
    if point.side(self, first) < 0.0 { first = point }
    if point.side(self, last) > 0.0 { last = point }
  }

  (first, last)
}

pub fn Vec.nearest_point(self) -> Point {
  Point(
    @x.round().to_int_clamped(-farthest, farthest),
    @y.round().to_int_clamped(-farthest, farthest),
  )
}

pub fn Vec.distance_to_edge(self, edge: Segment) -> F64 {
  run = Vec.at(edge.to) - Vec.at(edge.from)
  offset = self - Vec.at(edge.from)
  share = (offset.x * run.x + offset.y * run.y) / max(run.x * run.x + run.y * run.y, 1.0)
  offset.distance(run * share.clamp(0.0, 1.0))
}
