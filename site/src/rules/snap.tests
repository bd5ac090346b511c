import ./moves { moved, pose_of }
import ./shape { degrees }
import ./watcher { Watcher }

const plank = Thing.piece(0)
const upright: [Degrees; 3] = [270, 270, 270]

// Her rod rises from (335, 360) to (335, 198). The planks are 196 long and 26 thick.
fn answer() -> Layout {
  Layout {
    her: Angler { pose: Pose(300, 400, 0), rod: upright },
    pieces: [Piece(:plank, 700, 400, 355), Piece(:plank, 600, 600, 0)],
    watchers: [Watcher(1000, 400)],
  }
}

fn outlines_of(layout: Layout) -> Outlines { Outlines { her: layout.her, pieces: layout.pieces } }

fn with_pose(take layout: Layout, thing: Thing, pose: Pose) -> Layout {
  if thing is :piece(i) { layout.pieces[i].pose = pose } else { layout.her.pose = pose }
  expect layout.is_legal()
  layout
}

test "she and a piece snap from 15 units in any direction, and from no further" {
  thing = each(Thing.her, plank)
  Pose { at, angle } = pose_of(answer(), thing)
  for dx in -16..=16 {
    for dy in -16..=16 {
      dropped = with_pose(answer(), thing, Pose(at.x + dx, at.y + dy, angle))
      is_close = F64(dx).hypot(F64(dy)) < 15.001
      expect snapped(dropped, thing, outlines_of(answer()), upright)
        == if is_close { answer() } else { dropped }
    }
  }
}

test "she and a piece snap from 10 degrees either way, even across 0, and from no further" {
  thing = each(Thing.her, plank)
  goal = pose_of(answer(), thing)
  for turn in -179..=180 {
    dropped = with_pose(answer(), thing, Pose { ..goal, angle: degrees(goal.angle + turn) })
    expect snapped(dropped, thing, outlines_of(answer()), upright)
      == if turn.abs() <= 10 { answer() } else { dropped }
  }
}

test "a piece doesn't snap onto its twin's outline" {
  dropped = with_pose(with_pose(answer(), :piece(1), Pose(600, 100, 0)), plank, Pose(603, 600, 0))
  expect snapped(dropped, plank, outlines_of(answer()), upright) == dropped
}

test "a thing stays where it's let go when another lies on its outline" {
  (thing, pose, blocker) = each(
    (plank, Pose(690, 400, 355), Pose(806, 400, 90)),
    (Thing.her, Pose(290, 400, 0), Pose(383, 400, 90)),
  )

  dropped = with_pose(with_pose(answer(), thing, pose), :piece(1), blocker)
  expect snapped(dropped, thing, outlines_of(answer()), upright) == dropped
}

test "the rod doesn't snap through a piece" {
  var dropped = answer()
  dropped.her.rod[2] = 260
  expect snapped(dropped, :joint(2), outlines_of(answer()), upright) == answer()
  blocked = with_pose(dropped, plank, Pose(344, 130, 90))
  expect snapped(blocked, :joint(2), outlines_of(answer()), upright) == blocked
}

test "a rod that the drag pushed aside springs back with the snap" {
  goal = with_pose(answer(), plank, Pose(352, 150, 90))
  (thing, at) = each((plank, Point(342, 150)), (Thing.her, Point(310, 400)))
  dropped = moved(goal, thing, :pull(at))
  expect pose_of(dropped, thing).at == at and dropped.her.rod != upright
  expect snapped(dropped, thing, outlines_of(goal), upright) == goal
}

// This answer's rod leans away from the plank, which lies where an upright one would end.
fn leaning_answer() -> Layout {
  var layout = answer()
  layout.her.rod = [240, 240, 240]
  with_pose(layout, plank, Pose(344, 150, 90))
}

test "a rod with no room to spring back keeps the bend that it was let go with" {
  var dropped = with_pose(leaning_answer(), :her, Pose(305, 400, 0))
  dropped.her.rod = [270, 250, 250]
  expect snapped(dropped, :her, outlines_of(leaning_answer()), upright).her
    == Angler { pose: Pose(300, 400, 0), rod: [270, 250, 250] }
}

test "a rod that's in the way of a snap gives way, rather than stop it" {
  (thing, pose) = each((plank, Pose(354, 150, 90)), (Thing.her, Pose(290, 400, 0)))
  var dropped = with_pose(leaning_answer(), thing, pose)
  dropped.her.rod = upright
  expect dropped.is_legal()
  landed = snapped(dropped, thing, outlines_of(leaning_answer()), upright)
  expect landed.is_legal() and pose_of(landed, thing) == pose_of(leaning_answer(), thing)

  // The last link starts at (335, 252), and has to pass the plank's corner at (331, 230).
  expect landed.her.rod == [270, 270, 259]
}
