import ../rules/vec { Vec }
import ./atlas { broadside, first_light, start_of, trench_at }
import ./numbering { charted, scene_numbered }

test "every scene's layout comes back from its saved text" {
  numbers = charted + [1100, 1200, 2000, 3000].map(trench_at)
  var attempt = Play(numbers[each(0..numbers.size)]), saved = Unfinished()
  attempt.shift(:her, Vec(-10.0, 10.0))
  saved.record(attempt)
  resumed = json.decode<Unfinished>(json.encode(saved)).resume(attempt.number)
  expect resumed.layout == attempt.layout and resumed.layout != attempt.scene.start
}

test "a saved layout is ignored if it's illegal, already won or of another puzzle" {
  var layout = start_of(first_light)
  match each(0..3) {
    0 => layout.pieces[0].pose = layout.her.pose
    1 => layout = scene_numbered(first_light).solved()
    else => layout = start_of(broadside)
  }

  var saved = Unfinished()
  saved.layouts[first_light] = layout
  expect saved.resume(first_light).layout == start_of(first_light)
}
