import ../rules/shape { Pose }
import ./scenes

const slab = Thing.piece(0)
const start = scenes.all[0].start

// The slab lies at (660, 580), and is picked up a little off its center.
fn holding_the_slab_at(x: F64, y: F64) -> Play {
  var play = Play(0)
  play.grab(slab, :pulling, Vec(665.0, 570.0))
  play.drag_to(Vec(x + 5.0, y - 10.0))
  play
}

test "a scene isn't won until the player lets go, and then nothing moves" {
  var play = holding_the_slab_at(540.0, 400.0)
  expect play.layout.survey().is_won and not play.is_won()
  play.release()
  play.turn(slab, 90)
  play.undo()
  play.grab(:her, :pulling, Vec(330.0, 400.0))
  expect play.is_won() and pose_of(play.layout, slab) == Pose(540, 400, 90)
}

test "a whole drag is one step to undo" {
  var play = holding_the_slab_at(700.0, 600.0)
  play.drag_to(Vec(805.0, 590.0))
  play.release()
  play.undo()
  expect play.layout == start and not play.can_undo()
  play.redo()
  expect pose_of(play.layout, slab) == Pose(800, 600, 90)
}

test "a canceled drag, or one that ends where it began, leaves no trace" {
  var play = holding_the_slab_at(700.0, 600.0)
  if each(true, false) { play.cancel() } else { play.drag_to(Vec(665.0, 570.0)) }
  play.release()
  expect play.layout == start and not play.can_undo()
}

test "the rod springs back once a piece has passed" {
  var play = holding_the_slab_at(440.0, 200.0)
  expect play.layout.her != start.her
  play.drag_to(Vec(700.0, 150.0))
  expect play.layout.her == start.her
}

test "a handle turns its piece by the angle that it's swung through" {
  var play = Play(0)
  play.grab(slab, :turning, Vec(660.0, 480.0))
  play.drag_to(Vec(760.0, 480.0))
  expect pose_of(play.layout, slab) == Pose(660, 580, 135)
}

test "nudges are undone a thing at a time, and so is starting over" {
  var play = Play(0)
  for _ in 0..3 { play.turn(slab, 10) }
  for _ in 0..3 { play.shift(:her, Vec(-5.0, 0.0)) }
  play.start_over()
  play.undo()
  expect play.layout.her.pose == Pose(315, 400, 0)
  play.undo()
  expect play.layout.her == start.her and pose_of(play.layout, slab).angle == 120
}
