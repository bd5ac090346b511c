// Where a watcher looks from. A spot is a place on its route, to the nearest unit, and a still
// watcher has just one.
import ./geometry { Coordinate, Point, Segment }
import ./shape { Shape }
import ./spans { Fraction, is_on_edge }
import ./vec { Vec }

pub const shortest_route = 100
pub const longest_route = 400

// A swimmer goes to and fro between (x, y) and `to`. Layouts that were saved before there were
// swimmers have just x and y.
pub data Watcher { x: Coordinate, y: Coordinate, to: Point? = none }
  where to is not some(end) or is_route_length(end.x - x, end.y - y)

pub fn is_route_length(dx: Int, dy: Int) -> Bool {
  shortest_route * shortest_route <= dx * dx + dy * dy <= longest_route * longest_route
}

pub fn Watcher.new(x: Coordinate, y: Coordinate, to: Point? = none) -> Watcher {
  Watcher { x, y, to }
}

pub fn Watcher.swims(self) -> Bool { @to is not none }

// Where it holds still, or sets out from.
pub fn Watcher.post(self) -> Point { Point(@x, @y) }

pub fn Watcher.route(self) -> Segment { Segment { from: @post(), to: @to else @post() } }

pub fn Watcher.ends(self) -> List<Point> {
  claim every end in result { @spots().has(end) }
  claim result.has(@route().from) and result.has(@route().to)

  prove @spots()[0] == @route().from and @spots()[@steps()] == @route().to
  if @to is some(end) { [@post(), end] } else { [@post()] }
}

// Each step from one spot to the next goes a unit across or a unit down, never both, so no spot
// that the route passes through is skipped.
pub fn Watcher.steps(self) -> Size {
  Segment { from, to } = @route()
  (to.x - from.x).abs() + (to.y - from.y).abs()
}

pub fn Watcher.spot_after(self, step: Int) -> Point {
  require 0 <= step <= @steps()

  if step == 0 { return @post() }
  Segment { from, to } = @route()
  across = (2 * step * (to.x - from.x).abs() + @steps()) / (2 * @steps())
  Point(advanced(from.x, to.x, across), advanced(from.y, to.y, step - across))
}

fn advanced(from: Coordinate, to: Coordinate, units: Int) -> Int {
  if from <= to { from + units } else { from - units }
}

// Every spot on its route, to the nearest unit, from one end to the other.
pub fn Watcher.spots(self) -> List<Point> {
  List.filled_by(@steps() + 1, step => @spot_after(step))
}

// The spot is that far along the route, to the nearest unit.
spec fn rounds_to(route: Segment, at: Fraction, spot: Point) -> Bool {
  is_rounded((route.to.x - route.from.x) * at.top, at.bottom, spot.x - route.from.x)
    and is_rounded((route.to.y - route.from.y) * at.top, at.bottom, spot.y - route.from.y)
}

spec fn is_rounded(top: Int, bottom: Int, whole: Int) -> Bool {
  -bottom <= 2 * (whole * bottom - top) <= bottom
}

// These two check `spots` against the route itself. Nobody is judged from a spot that it never
// visits.
pub proof fn every_spot_is_on_the_route(watcher: Watcher, step: Size) {
  require step <= watcher.steps()
  claim rounds_to(
    watcher.route(),
    Fraction { top: step, bottom: max(watcher.steps(), 1) },
    watcher.spots()[step],
  )
}

// And no glimpse is missed because its part of the route has no spot.
pub proof fn every_point_has_a_spot(watcher: Watcher, at: Fraction) {
  require is_on_edge(at)
  claim any spot in watcher.spots() { rounds_to(watcher.route(), at, spot) }

  spec route = watcher.route()
  spec (wide, deep) = ((route.to.x - route.from.x).abs(), (route.to.y - route.from.y).abs())
  spec across = (2 * wide * at.top + at.bottom) / (2 * at.bottom)
  spec down = (2 * deep * at.top + at.bottom) / (2 * at.bottom)
  prove 0 <= across <= wide and 0 <= down <= deep
  if watcher.steps() > 0 { rounded_steps_agree(wide, deep, across, down, at) }

  spec spot = watcher.spot_after(across + down)
  prove spot.x == advanced(route.from.x, route.to.x, across)
  prove spot.y == advanced(route.from.y, route.to.y, down)
  prove rounds_to(route, at, spot)
  prove watcher.spots()[across + down] == spot  // So this is the spot that the claim asks for.
}

proof fn rounded_steps_agree(wide: Int, deep: Int, across: Int, down: Int, at: Fraction) {
  require wide >= 0 and deep >= 0 and wide + deep > 0 and across >= 0 and down >= 0
  require -at.bottom < 2 * (across * at.bottom - wide * at.top) <= at.bottom
  require -at.bottom < 2 * (down * at.bottom - deep * at.top) <= at.bottom
  claim (2 * (across + down) * wide + wide + deep) / (2 * (wide + deep)) == across
}

// How near a shape comes to any part of the route.
pub fn Watcher.distance(self, shape: Shape) -> F64 {
  end = @to else return shape.distance(@post())
  route = @route()
  if shape.is_crossed_by(route) { return 0.0 }
  var nearest = min(shape.distance(@post()), shape.distance(end))
  for edge in shape.edges {
    nearest = min(nearest, Vec.at(edge.from).distance_to_edge(route))
  }

  nearest
}
