import ./plain { distance_to_any, is_inside }
import ./scenery { Kind, Piece }

fn square(x: Coordinate, y: Coordinate, size: Coordinate) -> Shape {
  Shape([Point(x, y), Point(x + size, y), Point(x + size, y + size), Point(x, y + size)])
}

expect Pose(100, 100, 90).place(Vec(30.0, 10.0)) == Point(90, 130)
expect degrees(-10) == 350

test "a notch is outside its shape" {
  arrow = Shape([Point(0, 0), Point(100, 50), Point(0, 100), Point(40, 50)])
  expect arrow.contains(Point(60, 50)) and not arrow.contains(Point(20, 50))
}

test "a shape holds its outline and all within it, and nothing else" (kind: Kind, angle: Degrees) {
  shape = Piece(kind, 600, 400, angle).shape()
  for edge in shape.edges {
    for share in [0.0, 0.25, 0.5, 0.75] {
      point = Vec.along(edge, share).nearest_point()
      is_on_outline = distance_to_any(Vec.at(point), shape.edges) < 1e-9
      expect shape.contains(point) == (is_on_outline or is_inside(Vec.at(point), shape.edges))
    }
  }
}

test "distance is to the nearest edge or corner" {
  expect square(0, 0, 10).distance(Point(5, 17)) == 7.0
  expect square(0, 0, 10).distance(Point(13, 14)) == 5.0
  expect square(0, 0, 10).distance(Point(5, 5)) == 0.0
}

test "shapes overlap if they cross, touch or lie one inside the other" {
  other = each(square(5, 5, 10), square(10, 0, 10), square(2, 2, 3), square(-9, -9, 40))
  expect square(0, 0, 10).overlaps(other)
}

test "shapes whose boxes overlap can still be apart" {
  expect not Shape([Point(0, 0), Point(20, 0), Point(0, 20)]).overlaps(square(11, 11, 5))
  expect not square(0, 0, 10).is_crossed_by(Segment { from: Point(11, 0), to: Point(30, 0) })
}
