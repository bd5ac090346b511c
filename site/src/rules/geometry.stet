// The seabed is a grid of whole numbers, so every question about lines on it has an exact answer.

// The sea is 1,200 across. This leaves room for whatever is dragged past its edge.
pub const farthest = 4000
pub type Coordinate = Int where -farthest <= it <= farthest

pub data Point { x: Coordinate, y: Coordinate }
pub data Segment { from: Point, to: Point }

pub fn Point.new(x: Coordinate, y: Coordinate) -> Point { Point { x, y } }

// Positive on one side of the line from a to b, negative on the other, and zero on the line.
pub fn side(a: Point, b: Point, point: Point) -> Int {
  (b.x - a.x) * (point.y - a.y) - (b.y - a.y) * (point.x - a.x)
}

pub fn Segment.length(self) -> F64 { F64(@to.x - @from.x).hypot(F64(@to.y - @from.y)) }

// Each edge ends where the next begins, all the way round, so there's no crack to see through.
pub spec fn is_closed(outline: [Segment]) -> Bool {
  every i, edge in outline {
    edge.to == outline[if i + 1 < outline.size { i + 1 } else { 0 }].from
  }
}

// The edges of the closed shape that has these corners.
pub fn edges(corners: [Point]) -> List<Segment> {
  claim result.size == corners.size and is_closed(result)
  claim every i, corner in corners { result[i].from == corner }

  List.filled_by(corners.size, i => Segment {
    from: corners[i],
    to: corners[(i + 1) % corners.size],
  })
}
