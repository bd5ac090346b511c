// A thing that's let go near its hint snaps onto it. A hint is a layout that has her, her rod, and
// just those pieces whose outlines are showing.
import ./geometry { Point }
import ./layout { Layout }
import ./moves { Thing, can_move, is_same_puzzle, with_rod_freed }
import ./shape { Degrees, Pose }

const snap_distance = 15
const snap_angle = 10

// Lands the thing exactly on its outline if it's near enough and there's room, and otherwise
// changes nothing. `resting_rod` is how the rod was bent before the drag.
pub fn snapped(layout: Layout, thing: Thing, hint: Layout, resting_rod: [Degrees; 3]) -> Layout {
  if not can_move(layout, thing) or not is_in_reach(layout, thing, hint) { return layout }
  var proposed = copy layout
  match thing {
    :her => proposed.her.pose = hint.her.pose
    :piece(i) => proposed.pieces[i].pose = hint.pieces[i].pose
    :joint(_) => {
      proposed.her.rod = hint.her.rod
      return if proposed.is_legal() { proposed } else { layout }
    }
  }

  // The rod springs back if the drag had pushed it aside, and only gives way if it has to.
  for rod in [resting_rod, layout.her.rod, with_rod_freed(proposed.her, proposed.shapes()).rod] {
    proposed.her.rod = rod
    if proposed.is_legal() { return proposed }
  }

  layout
}

// Whether the thing lies exactly on its own outline. Any joint stands for the whole rod.
pub fn is_on_outline(layout: Layout, thing: Thing, hint: Layout) -> Bool {
  match thing {
    :her => layout.her.pose == hint.her.pose
    :joint(_) => layout.her.rod_points() == hint.her.rod_points()
    :piece(i) => i < hint.pieces.size and layout.pieces[i].pose == hint.pieces[i].pose
  }
}

pub fn is_in_reach(layout: Layout, thing: Thing, hint: Layout) -> Bool {
  match thing {
    :her => is_lined_up(layout.her.pose, hint.her.pose)
    :joint(_) => layout.her.pose == hint.her.pose and is_near(layout.her.lure(), hint.her.lure())
    :piece(i) => i < hint.pieces.size and is_lined_up(layout.pieces[i].pose, hint.pieces[i].pose)
  }
}

fn is_lined_up(a: Pose, b: Pose) -> Bool {
  turn = (a.angle - b.angle).abs()
  is_near(a.at, b.at) and min(turn, 360 - turn) <= snap_angle
}

fn is_near(a: Point, b: Point) -> Bool {
  (across, down) = (a.x - b.x, a.y - b.y)
  across * across + down * down <= snap_distance * snap_distance
}
