import ./cast

test "each depth has a scene, with a name for every watcher and too few pieces to go round" {
  scene = scene_at(each(1..=30))
  expect scene.answer.poses.size + 2 <= scene.start.watchers.size <= cast.Fish.all.size
}

test "a depth's scene is always the same, and isn't the next one's" {
  expect scene_at(4) == scene_at(4) and scene_at(4).start != scene_at(5).start
}
