import ./cast

test "each depth has a scene, with a name for every watcher and too few pieces to go round" {
  scene = scene_at(each(1..=30))
  expect scene.answer.poses.size + 2 <= scene.start.watchers.size <= cast.Fish.all.size
}

test "a depth's scene is always the same, and isn't the next one's" {
  expect scene_at(4) == scene_at(4) and scene_at(4).start != scene_at(5).start
}

fn swimmers_at(meters: Int) -> Int {
  scene = scene_at((meters - 1000) / 100)
  expect scene.title == "The Trench, {meters.with_commas()} m down"
  scene.start.watchers.count(Watcher.swims)
}

test "there's a swimmer from 2,000 m down, and a second from 3,000 m" {
  for meters in 1100..2000 by 100 { expect swimmers_at(meters) == 0 }
  for meters in 2000..3000 by 100 { expect swimmers_at(meters) == 1 }
  for meters in [3000, 3100, 3200, 9900, 1_000_000] { expect swimmers_at(meters) == 2 }
}
