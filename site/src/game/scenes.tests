import ../rules/layout { is_in_sea }
import ../rules/moves { Move, moved, pose_of }
import ../rules/shape { degrees }
import ../rules/survey { Outlook }
import ./atlas { blink, mind_the_gap, rush_hour, start_of }
import ./targets

test "every scene starts legally, with nobody fooled" {
  start = all[each(0..all.size)].start
  expect start.is_legal() and start.watchers.size > 0 and start.survey().fooled == 0
}

test "every scene's answer is legal, and wins" {
  scene = all[each(0..all.size)]
  expect scene.answer.poses.size == scene.start.pieces.count(piece => not piece.kind.is_fixed)
  expect scene.solved().is_legal()
  expect scene.solved().survey().is_won
}

// `is_legal` only keeps coral off a swimmer's route. This asks for room round every watcher.
test "no watcher is outside the sea or buried in coral" {
  start = all[each(0..all.size)].start
  for spot in start.watchers.flat_map(Watcher.spots) {
    expect is_in_sea(spot, 40) and start.shapes().all(shape => shape.distance(spot) > 50.0)
  }
}

test "the last six scenes have swimmers, and the very last has still watchers as well" {
  expect all.map(it => it.start.watchers.count(Watcher.swims))
    == List.filled(12, 0) + [1, 1, 1, 1, 2, 3]
  expect start_of(rush_hour).watchers.count(it => not it.swims()) == 3
  expect Set.of(all.map(it => it.advice)).size == 18
}

test "two scenes start in a way that suits both ends of a route, and fails between them" {
  (number, failing) = each((blink, Outlook.no_light), (mind_the_gap, Outlook.her))
  stretches = start_of(number).survey().reports[0].stretches
  expect stretches.first()?.outlook == :only_light and stretches.last()?.outlook == :only_light
  expect stretches.any(it => it.outlook == failing)
}

// A hint is followed by spot, so it mustn't need matching to the unit.
test "a swimmer's scene is still won with anything two units or degrees off its hint" {
  with_swimmers = all.filter(scene => scene.start.watchers.any(Watcher.swims))
  solved = with_swimmers[each(0..with_swimmers.size)].solved()
  for thing in targets.things(solved) {
    Pose { at, angle } = pose_of(solved, thing)
    for slip in [-2, 2] {
      for move in [
        Move.pull(Point(at.x + slip, at.y)),
        :pull(Point(at.x, at.y + slip)),
        :turn(degrees(angle + slip)),
      ] {
        expect moved(solved, thing, move).survey().is_won
      }
    }
  }
}
