import ../rules/layout { is_in_sea }

test "every scene starts legally, with nobody fooled" {
  start = all[each(0..all.size)].start
  expect start.is_legal() and start.watchers.size > 0 and start.survey().fooled == 0
}

test "every scene's answer is legal, and wins" {
  scene = all[each(0..all.size)]
  expect scene.answer.poses.size == scene.start.pieces.count(piece => not piece.kind.is_fixed)
  expect scene.solved().is_legal()
  expect scene.solved().survey().is_won
}

// `is_legal` leaves out the coral, since it can't move.
test "no watcher is outside the sea or buried in coral" {
  start = all[each(0..all.size)].start
  for eye in start.watchers.flat_map(Watcher.eyes) {
    expect is_in_sea(eye, 40) and start.shapes().all(shape => shape.distance(eye) > 50.0)
  }
}
