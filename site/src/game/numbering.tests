import ../rules/layout { Layout }

// A number that changes if anything in a layout is moved, turned or swapped.
fn fingerprint(layout: Layout) -> Int {
  var numbers = layout.her.rod.map(angle => Int(angle))
  for pose in layout.pieces.map(piece => piece.pose) + [layout.her.pose] {
    numbers.extend([pose.at.x, pose.at.y, pose.angle])
  }

  for piece in layout.pieces { numbers.push(Int(piece.kind)) }
  for watcher in layout.watchers { numbers.extend([watcher.x, watcher.y]) }

  var mixed = 0
  for number in numbers { mixed = (mixed * 1_009 + number) % 99_991 }
  mixed
}

test "the first twelve scenes, and the trench above 2,000 m, keep their numbers and their puzzles" {
  puzzles = List.filled_by(21, number => scene_numbered(SceneNumber(number)))
  expect puzzles.map(it => fingerprint(it.start) + fingerprint(it.solved())) == [
    97460, 169137, 65464, 117402, 156559, 98225, 94320, 121369, 147150, 140298, 112145, 82099,
    93832, 98701, 125146, 88323, 88560, 110995, 99597, 64264, 28192,
  ]
}

test "play runs through the charted scenes in order, and then down the trench" {
  var titles = List<Text>(), number: SceneNumber = 0
  for _ in 0..scenes.all.size + 2 {
    titles.push(scene_numbered(number).title)
    number = number_after(number)
  }

  expect titles
    == scenes.all.map(it => it.title) + ["The Trench, 1,100 m down", "The Trench, 1,200 m down"]
}
