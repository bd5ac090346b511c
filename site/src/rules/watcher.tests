import json
import ../game/unfinished { Unfinished }
import ./plain { distance_to_line }

expect Watcher(70, 90).spots() == [Point(70, 90)]

test "a route that runs straight down has each whole number, ends included" {
  pip = Watcher(1000, 270, to: Point(1000, 470))
  expect pip.spots() == List.filled_by(201, i => Point(1000, 270 + i))
}

type Run = Int where -400 <= it <= 400

test "a slanting route has every point of it, rounded, and strays no further" (dx: Run, dy: Run) {
  if not is_route_length(dx, dy) { return }
  swimmer = Watcher(600, 360, to: Point(600 + dx, 360 + dy))
  (from, to, spots) = (Vec(600.0, 360.0), Vec(F64(600 + dx), F64(360 + dy)), swimmer.spots())
  expect spots.first() == from.nearest_point() and spots.last() == to.nearest_point()
  expect spots.all(spot => distance_to_line(Vec.at(spot), from, to) < 0.71)

  // With an odd number of parts, no sample is just halfway between two spots.
  visited = Set.of(spots)
  for i in 0..=4001 {
    expect visited.has(from.mix(to, F64(i) / 4001.0).nearest_point())
  }
}

fn read_route(x: Int, y: Int) -> Bool {
  her = `"her": {"pose": {"at": {"x": 0, "y": 0}, "angle": 0}}, "pieces": []`
  watcher = "\{\"x\": 0, \"y\": 0, \"to\": \{\"x\": {x}, \"y\": {y}}}"
  layout = "\{{her}, \"watchers\": [{watcher}]}"
  json.try_decode<Unfinished>("\{\"layouts\": [[0, {layout}]]}") is not none
}

// A route is 100 to 400 units long, even in a save that was written by hand.
test read_route {
  99, 0    => false
  60, 80   => true
  240, 320 => true
  240, 321 => false
}
