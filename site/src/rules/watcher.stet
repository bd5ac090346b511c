// Where a watcher looks from. One that holds still has a route with a single spot.
import ./geometry { Coordinate, Point, Segment }
import ./shape { Shape }
import ./vec { Vec }

pub const shortest_route = 100
pub const longest_route = 400

// A swimmer goes to and fro between (x, y) and `to`. Layouts that were saved before there were
// swimmers have just x and y.
pub data Watcher { x: Coordinate, y: Coordinate, to: Point? = none }
  where to is not some(end) or is_route_length(end.x - x, end.y - y)

pub fn is_route_length(dx: Int, dy: Int) -> Bool {
  shortest_route * shortest_route <= dx * dx + dy * dy <= longest_route * longest_route
}

pub fn Watcher.new(x: Coordinate, y: Coordinate, to: Point? = none) -> Watcher {
  Watcher { x, y, to }
}

pub fn Watcher.swims(self) -> Bool { @to is not none }

// Where it holds still, or sets out from.
pub fn Watcher.post(self) -> Point { Point(@x, @y) }

pub fn Watcher.route(self) -> Segment { Segment { from: @post(), to: @to else @post() } }

pub fn Watcher.ends(self) -> List<Point> {
  if @to is some(end) { [@post(), end] } else { [@post()] }
}

// Each step from one spot to the next goes a unit across or a unit down, never both, so no spot
// that the route passes through is skipped.
pub fn Watcher.steps(self) -> Size {
  Segment { from, to } = @route()
  (to.x - from.x).abs() + (to.y - from.y).abs()
}

pub fn Watcher.eye_after(self, step: Int) -> Point {
  require 0 <= step <= @steps()

  if step == 0 { return @post() }
  Segment { from, to } = @route()
  across = (2 * step * (to.x - from.x).abs() + @steps()) / (2 * @steps())
  Point(advanced(from.x, to.x, across), advanced(from.y, to.y, step - across))
}

fn advanced(from: Coordinate, to: Coordinate, units: Int) -> Int {
  if from <= to { from + units } else { from - units }
}

// Every spot on its route, to the nearest unit, from one end to the other.
pub fn Watcher.eyes(self) -> List<Point> { List.filled_by(@steps() + 1, step => @eye_after(step)) }

// How near a shape comes to any part of the route.
pub fn Watcher.distance(self, shape: Shape) -> F64 {
  end = @to else return shape.distance(@post())
  route = @route()
  if shape.is_crossed_by(route) { return 0.0 }
  var nearest = min(shape.distance(@post()), shape.distance(end))
  for edge in shape.edges {
    nearest = min(nearest, Vec.at(edge.from).distance_to_edge(route))
  }

  nearest
}
