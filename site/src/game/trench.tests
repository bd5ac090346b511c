import ./cast

test "each depth has a scene, with a name for every watcher and too few pieces to go round" {
  scene = scene_at(top + level_spacing * each(0..30))
  expect scene.answer.poses.size + 2 <= scene.start.watchers.size <= cast.Fish.all.size
}

test "a depth's scene is always the same, and isn't the next one's" {
  expect scene_at(1400) == scene_at(1400) and scene_at(1400).start != scene_at(1500).start
}

fn swimmers_at(meters: Int) -> Int {
  scene = scene_at(Meters(meters))
  expect scene.title == "The Trench, {meters.with_commas()} m down"
  scene.start.watchers.count(Watcher.swims)
}

test "there's a swimmer from 2,000 m down, and a second from 3,000 m" {
  for meters in 1100..2000 by 100 { expect swimmers_at(meters) == 0 }
  for meters in 2000..3000 by 100 { expect swimmers_at(meters) == 1 }
  for meters in [3000, 3100, 3200, 9900, 1_000_000] { expect swimmers_at(meters) == 2 }
}

fn movable_pieces(layout: Layout) -> List<Piece> {
  layout.pieces.filter(piece => not piece.kind.is_fixed)
}

// Each swimmer's name, and the two ends of its route.
fn routes(layout: Layout) -> List<(Text, Point, Point)> {
  var found = List<(Text, Point, Point)>()
  for i, fish in layout.watchers {
    if fish.to is some(end) { found.push((cast.fish(i).label, fish.post(), end)) }
  }

  found
}

test "the scene at 2,000 m starts as it always has" {
  start = scene_at(2000).start
  expect start.her.pose == Pose(843, 453, 180)
  expect movable_pieces(start) == [
    Piece(:shard, 360, 597, 189), Piece(:plank, 531, 302, 348), Piece(:hull, 592, 578, 244),
    Piece(:boulder, 446, 387, 315),
  ]
  expect start.watchers.size == 7
  expect routes(start) == [("Pip", Point(986, 153), Point(1002, 283))]
}

test "the scene at 3,000 m starts as it always has" {
  start = scene_at(3000).start
  expect start.her.pose == Pose(303, 500, 0)
  expect movable_pieces(start) == [
    Piece(:hull, 734, 531, 220), Piece(:plank, 946, 113, 158), Piece(:shard, 694, 290, 241),
    Piece(:jar, 447, 419, 112),
  ]
  expect routes(start)
    == [("Otis", Point(456, 74), Point(682, 110)), ("Fitz", Point(996, 275), Point(1038, 403))]
}
