// A thing that's let go near its hint snaps onto it. A hint is a layout that has her, her rod, and
// just those pieces whose outlines are showing.
import ./geometry { Point }
import ./layout { Layout }
import ./moves { Thing, can_move, is_same_puzzle, pose_of, with_rod_freed }
import ./shape { Degrees, Pose }

const snap_distance = 15
const snap_angle = 10

// Lands the thing exactly on its outline if it's near enough and there's room, and otherwise
// changes nothing. `resting_rod` is how the rod was bent before the drag.
pub fn snapped(layout: Layout, thing: Thing, hint: Layout, resting_rod: [Degrees; 3]) -> Layout {
  claim result == layout or (result.is_legal() and has_landed(result, thing, hint))
  claim is_same_puzzle(layout, result)

  // It never snaps from too far, and always does from near enough if the rod needn't give way.
  spec may_snap = can_move(layout, thing) and is_close_enough(layout, thing, hint)
  claim may_snap or result == layout
  claim if may_snap and thing is :joint(_) and (Layout { ..layout, her: hint.her }).is_legal() {
    result.her == hint.her
  }

  claim if may_snap and thing is not :joint(_) {
    sprung = placed(layout, thing, hint, resting_rod)
    as_held = placed(layout, thing, hint, layout.her.rod)
    if sprung.is_legal() { result == sprung } else { not as_held.is_legal() or result == as_held }
  }

  // A snap never disturbs anything else that the player has placed, apart from the rod.
  claim thing is :her or result.her.pose == layout.her.pose
  claim every i, piece in layout.pieces {
    (thing is :piece(held) and held == i) or result.pieces[i] == piece
  }

  if not can_move(layout, thing) or not is_in_reach(layout, thing, hint) { return layout }
  var proposed = copy layout
  match thing {
    :her => proposed.her.pose = hint.her.pose
    :piece(i) => proposed.pieces[i].pose = hint.pieces[i].pose
    :joint(_) => {
      proposed.her.rod = hint.her.rod
      return if proposed.is_legal() { proposed } else { layout }
    }
  }

  // The rod springs back if the drag had pushed it aside, and only gives way if it has to.
  for rod in [resting_rod, layout.her.rod, with_rod_freed(proposed.her, proposed.shapes()).rod] {
    proposed.her.rod = rod
    if proposed.is_legal() { return proposed }
  }

  layout
}

// Whether the thing lies exactly on its own outline. Any joint stands for the whole rod.
pub fn is_on_outline(layout: Layout, thing: Thing, hint: Layout) -> Bool {
  match thing {
    :her => layout.her.pose == hint.her.pose
    :joint(_) => layout.her.rod_points() == hint.her.rod_points()
    :piece(i) => i < hint.pieces.size and layout.pieces[i].pose == hint.pieces[i].pose
  }
}

pub fn is_in_reach(layout: Layout, thing: Thing, hint: Layout) -> Bool {
  match thing {
    :her => is_lined_up(layout.her.pose, hint.her.pose)
    :joint(_) => layout.her.pose == hint.her.pose and is_near(layout.her.lure(), hint.her.lure())
    :piece(i) => i < hint.pieces.size and is_lined_up(layout.pieces[i].pose, hint.pieces[i].pose)
  }
}

fn is_lined_up(a: Pose, b: Pose) -> Bool {
  turn = (a.angle - b.angle).abs()
  is_near(a.at, b.at) and min(turn, 360 - turn) <= snap_angle
}

fn is_near(a: Point, b: Point) -> Bool {
  (across, down) = (a.x - b.x, a.y - b.y)
  across * across + down * down <= snap_distance * snap_distance
}

pub spec fn has_landed(layout: Layout, thing: Thing, hint: Layout) -> Bool {
  match thing {
    :her => layout.her.pose == hint.her.pose
    :joint(_) => layout.her == hint.her
    :piece(i) => i < hint.pieces.size and layout.pieces[i].pose == hint.pieces[i].pose
  }
}

// The limits as the rules give them, kept apart from the code that's checked against them.
spec fn is_close_enough(layout: Layout, thing: Thing, hint: Layout) -> Bool {
  if thing is :piece(i) and i >= hint.pieces.size { return false }
  (held, goal) = match thing {
    :joint(_) => (layout.her.lure(), hint.her.lure())
    else => (pose_of(layout, thing).at, pose_of(hint, thing).at)
  }

  turn = pose_of(layout, thing).angle - pose_of(hint, thing).angle
  is_aligned = match thing {
    :joint(_) => layout.her.pose == hint.her.pose
    else => -10 <= turn <= 10 or turn <= -350 or turn >= 350
  }

  is_aligned
    and (held.x - goal.x) * (held.x - goal.x) + (held.y - goal.y) * (held.y - goal.y) <= 225
}

// The layout with her or a piece on its outline, and the rod bent like this.
spec fn placed(layout: Layout, thing: Thing, hint: Layout, rod: [Degrees; 3]) -> Layout {
  var changed = layout
  changed.her.rod = rod
  if thing is :her { changed.her.pose = hint.her.pose }
  if thing is :piece(i) { changed.pieces[i].pose = hint.pieces[i].pose }
  changed
}
