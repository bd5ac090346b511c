// The seabed is a grid of whole numbers, so every question about lines on it has an exact answer.

// The sea is 1,200 across. This leaves room for whatever is dragged past its edge.
pub const farthest = 4000
pub type Coordinate = Int where -farthest <= it <= farthest

pub data Point { x: Coordinate, y: Coordinate }
pub data Segment { from: Point, to: Point }

pub fn Point.new(x: Coordinate, y: Coordinate) -> Point { Point { x, y } }

// Positive on one side of the line from a to b, negative on the other, and zero on the line.
pub fn side(a: Point, b: Point, point: Point) -> Int {
  (b.x - a.x) * (point.y - a.y) - (b.y - a.y) * (point.x - a.x)
}

pub fn Segment.length(self) -> F64 { F64(@to.x - @from.x).hypot(F64(@to.y - @from.y)) }

// Each edge ends where the next begins, all the way round, so there's no crack to see through.
pub spec fn is_closed(outline: [Segment]) -> Bool {
  every i, edge in outline {
    edge.to == outline[if i + 1 < outline.size { i + 1 } else { 0 }].from
  }
}

// The edges of the closed shape that has these corners.
pub fn edges(corners: [Point]) -> List<Segment> {
  claim result.size == corners.size and is_closed(result)
  claim every i, corner in corners { result[i].from == corner }

  List.filled_by(corners.size, i => Segment {
    from: corners[i],
    to: corners[(i + 1) % corners.size],
  })
}

// How far along an edge a point lies, times the edge's length.
pub spec fn reach(edge: Segment, point: Point) -> Int {
  (point.x - edge.from.x) * (edge.to.x - edge.from.x)
    + (point.y - edge.from.y) * (edge.to.y - edge.from.y)
}

// The line through p and q has an edge on each side. They may touch it, but can't both lie on it.
pub spec fn separates(p: Point, q: Point, a: Segment, b: Segment) -> Bool {
  (a1, a2) = (side(p, q, a.from), side(p, q, a.to))
  (b1, b2) = (side(p, q, b.from), side(p, q, b.to))
  (a1 >= 0 and a2 >= 0 and b1 <= 0 and b2 <= 0) != (a1 <= 0 and a2 <= 0 and b1 >= 0 and b2 >= 0)
}

pub spec fn is_untangled(outline: [Segment]) -> Bool {
  every a in outline {
    every b in outline {
      a == b or any c in outline {
        separates(a.from, c.from, a, b) or separates(b.from, c.from, a, b)
      }
    }
  }
}

pub spec fn other_end(edge: Segment, corner: Point) -> Point {
  if edge.from == corner { edge.to } else { edge.from }
}

// `next` shares this corner with the edge, and doesn't double back along it.
pub spec fn leads_on(next: Segment, edge: Segment, corner: Point) -> Bool {
  (back, ahead) = (other_end(edge, corner), other_end(next, corner))
  (next.from == corner or next.to == corner)
    and (side(corner, back, ahead) != 0 or reach(Segment { from: corner, to: back }, ahead) < 0)
}

// An outline that never crosses itself, and has no loose ends.
pub spec fn is_simple(outline: [Segment]) -> Bool {
  is_untangled(outline) and every edge in outline {
    (any next in outline { leads_on(next, edge, edge.from) })
      and any next in outline { leads_on(next, edge, edge.to) }
  }
}
