import ../rules/plain { distance_to_line }

const slanting = Watcher(300, 100, to: Point(60, 420))

test "a swimmer glides from end to end and back, and passes every spot that it's judged from" {
  var swim = Swim { watcher: slanting }, passed: List<Point> = [slanting.post()]
  while swim.phase < tau - 0.01 {
    before = swim.place()
    swim.glide(0.005)
    expect swim.place().distance(before) < 0.5 and swim.place().distance(Vec.at(swim.spot())) < 1.5
    expect distance_to_line(swim.place(), Vec(300.0, 100.0), Vec(60.0, 420.0)) < 1e-9
    if passed.last() != swim.spot() { passed.push(swim.spot()) }
  }

  expect passed == slanting.spots() + slanting.spots().reversed()[1..]
}

test "a still watcher stays at its post, facing the lure" {
  var swim = Swim { watcher: Watcher(300, 100) }
  swim.glide(2.0)
  expect swim.place() == Vec(300.0, 100.0) and swim.spot() == Point(300, 100)
  expect (swim.heading(Vec(300.0, 500.0)) - pi / 2.0).abs() < 1e-9
}

test "a swimmer can be put at any spot, whichever way it's going, and no further than its ends" {
  var swim = Swim { watcher: slanting, phase: each(1.0, 5.0) }
  for step, spot in slanting.spots() {
    swim.put_at(swim.step_nearest(Vec.at(spot)))
    expect swim.step() == step and swim.spot() == spot
  }

  swim.put_at(9999)
  expect swim.spot() == Point(60, 420)
  swim.put_at(-1)
  expect swim.spot() == Point(300, 100)
}
