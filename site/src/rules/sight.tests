import ./geometry { Coordinate }

const eye = Point(0, 0)
const far_edge = line(1000, -500, 1000, 500)

fn line(x1: Coordinate, y1: Coordinate, x2: Coordinate, y2: Coordinate) -> Segment {
  Segment { from: Point(x1, y1), to: Point(x2, y2) }
}

fn seen_past(walls: [Segment]) -> List<(F64, F64)> {
  visible_parts(eye, far_edge, walls)
    .map(gap => (gap.on_edge().from.to_float(), gap.on_edge().to.to_float()))
}

test "with no walls the whole edge shows" { expect seen_past([]) == [(0.0, 1.0)] }

test "a wall halfway there hides twice its length, whichever way it runs" {
  expect seen_past([line(500, -50, 500, 100)]) == [(0.0, 0.4), (0.7, 1.0)]
  expect seen_past([line(500, 100, 500, -50)]) == [(0.0, 0.4), (0.7, 1.0)]
}

test "a wall hides nothing if it's beyond the edge, behind the eye or edge-on" {
  wall = each(line(1001, -900, 1001, 900), line(-5, -900, -5, 900), line(100, 0, 200, 0))
  expect seen_past([wall]) == [(0.0, 1.0)]
}

test "shadows that just meet leave no gap" {
  expect seen_past([line(100, -50, 100, 10), line(500, 50, 500, 250)]) == []
}

test "a gap far thinner than a pixel is found" {
  [(from, to)] = seen_past([line(999, -600, 999, 1), line(998, 1, 998, 600)]) else panic("no gap")
  expect 0.0 < (to - from) * 1000.0 < 0.002
}

test "a point is hidden behind a wall or in line with its end, and not before it" {
  walls = [line(100, -10, 100, 10)]
  expect not can_see(eye, Point(200, 0), walls) and not can_see(eye, Point(200, 20), walls)
  expect can_see(eye, Point(200, 21), walls) and can_see(eye, Point(99, 0), walls)
}

test "the view toward a point ends at the nearest wall that's in the way" {
  walls = [line(150, -10, 150, 10), line(50, 10, 50, -10), line(20, 5, 20, 30)]
  expect share_in_view(eye, Point(200, 0), walls) == 0.25
  expect share_in_view(eye, Point(40, 0), walls) == 1.0
}
