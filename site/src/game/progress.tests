import ../rules/moves { pose_of }
import ../rules/vec { Vec }
import ./targets

test "the last scene that has a number can be won, and is then played again" {
  last = SceneNumber(u32.max_value())
  var attempt = Play(last), progress = Progress()
  for _ in 0..6 {
    for thing in targets.things(attempt.layout).reversed() {
      (now, goal) = (pose_of(attempt.layout, thing), pose_of(attempt.scene.solved(), thing))
      attempt.shift(thing, Vec.at(goal.at) - Vec.at(now.at))
      is_mirrored = thing is :joint(_) and attempt.layout.her.is_mirrored()
      attempt.turn(thing, (goal.angle - now.angle) * (if is_mirrored { -1 } else { 1 }))
    }
  }

  expect attempt.is_won()
  progress.record_win(attempt)
  expect progress.won == [last] and progress.current == last
}
