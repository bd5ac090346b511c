import ../rules/vec { Vec }
import ./progress { charted }
import ./scenes

test "every scene's layout comes back from its saved text" {
  numbers = charted + [12, 13, 21, 31]
  var attempt = Play(numbers[each(0..numbers.size)]), saved = Unfinished()
  attempt.shift(:her, Vec(-10.0, 10.0))
  saved.record(attempt)
  resumed = json.decode<Unfinished>(json.encode(saved)).resume(attempt.number)
  expect resumed.layout == attempt.layout and resumed.layout != attempt.scene.start
}

test "a saved layout is ignored if it's illegal, already won or of another puzzle" {
  var layout = copy scenes.all[0].start
  match each(0..3) {
    0 => layout.pieces[0].pose = layout.her.pose
    1 => layout = scenes.all[0].solved()
    else => layout = scenes.all[1].start
  }

  var saved = Unfinished()
  saved.layouts[0] = layout
  expect saved.resume(0).layout == scenes.all[0].start
}
