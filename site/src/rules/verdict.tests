import ./geometry { Coordinate }
import ./survey { Survey }
import ./watcher { Watcher }

const west = Point(-400, 0)
const east = Point(400, 0)

// She's a square at the origin, with her teeth to the west and her tail to the east.
fn stage_with(walls: List<Segment>, lure: Point = Point(0, -200)) -> Stage {
  sides = geometry.edges([Point(-50, 50), Point(-50, -50), Point(50, -50), Point(50, 50)])
  parts: List<Part> = [:teeth, :spines, :tail, :belly]
  Stage { walls, body: List.filled_by(4, i => BodyEdge { edge: sides[i], part: parts[i] }), lure }
}

fn screen(x: Coordinate, top: Coordinate, bottom: Coordinate) -> Segment {
  Segment { from: Point(x, top), to: Point(x, bottom) }
}

test "a watcher that sees the lure and none of her is fooled" {
  expect judge(west, stage_with([screen(-225, -25, 25)])) is :fooled
}

test "a watcher that sees nothing is unaware" {
  expect judge(west, stage_with([screen(-225, -100, 25)])) is :unaware
}

test "a screen that's one unit short gives her away, and the line ends on what sticks out" {
  :alarmed(alarm) = judge(west, stage_with([screen(-225, -25, 24)])) else panic("no alarm")
  expect alarm.part == :teeth and alarm.point.at.to_float() == 0.01
}

test "she's alarming even when the lure is hidden" {
  expect judge(west, stage_with([screen(-225, -200, 0)])) is :alarmed(_)
}

test "she's seen through a slit, though all her corners are hidden" {
  expect judge(west, stage_with([screen(-225, -25, 3), screen(-225, 4, 25)])) is :alarmed(_)
}

test "an alarm names the part that faces the watcher, and not a worse one behind it" {
  expect judge(east, stage_with([])) is :alarmed(Glimpse { part: :tail, .. })
}

test "a scene is won by fooling everyone, and not by fooling some" {
  both_sides = [west, east].map(eye => Watcher(eye.x, eye.y))
  one = Survey(both_sides, stage_with([screen(-225, -25, 25), screen(225, -100, 25)]))
  expect one.fooled == 1 and not one.is_won
  both = Survey(both_sides, stage_with([screen(-225, -25, 25), screen(225, -25, 25)]))
  expect both.fooled == 2 and both.is_won
}
