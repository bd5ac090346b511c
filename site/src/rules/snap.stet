// A thing that's let go near its outline snaps onto it.
import ./angler { Angler }
import ./geometry { Point }
import ./layout { Layout }
import ./moves { Thing, can_move, is_same_puzzle, pose_of, with_rod_freed }
import ./scenery { Piece }
import ./shape { Degrees, Pose }

const snap_distance = 15
const snap_angle = 10

// What the hints are showing: her, her rod, and the first few pieces, as they lie in the answer.
pub data Outlines { her: Angler, pieces: List<Piece> }

// Lands the thing exactly on its outline if it's near enough and there's room, and otherwise
// changes nothing. `resting_rod` is how the rod was bent before the drag.
pub fn snapped(
  layout: Layout,
  thing: Thing,
  outlines: Outlines,
  resting_rod: [Degrees; 3],
) -> Layout {
  claim result == layout or (result.is_legal() and has_landed(result, thing, outlines))
  claim is_same_puzzle(layout, result)

  // It never snaps from too far, and always does from near enough if the rod needn't give way.
  spec may_snap = can_move(layout, thing) and is_close_enough(layout, thing, outlines)
  claim may_snap or result == layout
  claim if may_snap and thing is :joint(_) and (Layout { ..layout, her: outlines.her }).is_legal() {
    result.her == outlines.her
  }

  claim if may_snap and thing is not :joint(_) {
    sprung = placed(layout, thing, outlines, resting_rod)
    as_held = placed(layout, thing, outlines, layout.her.rod)
    if sprung.is_legal() { result == sprung } else { not as_held.is_legal() or result == as_held }
  }

  // A snap never disturbs anything else that the player has placed, apart from the rod.
  claim thing is :her or result.her.pose == layout.her.pose
  claim every i, piece in layout.pieces {
    (thing is :piece(held) and held == i) or result.pieces[i] == piece
  }

  if not can_move(layout, thing) or not is_in_reach(layout, thing, outlines) { return layout }
  var proposed = copy layout
  match thing {
    :her => proposed.her.pose = outlines.her.pose
    :piece(i) => proposed.pieces[i].pose = outlines.pieces[i].pose
    :joint(_) => {
      proposed.her.rod = outlines.her.rod
      return if proposed.is_legal() { proposed } else { layout }
    }
  }

  // The rod springs back if the drag had pushed it aside, and only gives way if it has to.
  for rod in [resting_rod, layout.her.rod, with_rod_freed(proposed.her, proposed.shapes()).rod] {
    proposed.her.rod = rod
    if proposed.is_legal() { return proposed }
  }

  layout
}

// Whether the thing lies exactly on its own outline. Any joint stands for the whole rod.
pub fn is_on_outline(layout: Layout, thing: Thing, outlines: Outlines) -> Bool {
  match thing {
    :her => layout.her.pose == outlines.her.pose
    :joint(_) => layout.her.rod_points() == outlines.her.rod_points()
    :piece(i) => i < outlines.pieces.size and layout.pieces[i].pose == outlines.pieces[i].pose
  }
}

pub fn is_in_reach(layout: Layout, thing: Thing, outlines: Outlines) -> Bool {
  match thing {
    :her => is_lined_up(layout.her.pose, outlines.her.pose)
    :joint(_) =>
      layout.her.pose == outlines.her.pose and is_near(layout.her.lure(), outlines.her.lure())
    :piece(i) =>
      i < outlines.pieces.size and is_lined_up(layout.pieces[i].pose, outlines.pieces[i].pose)
  }
}

fn is_lined_up(a: Pose, b: Pose) -> Bool {
  turn = (a.angle - b.angle).abs()
  is_near(a.at, b.at) and min(turn, 360 - turn) <= snap_angle
}

fn is_near(a: Point, b: Point) -> Bool {
  (across, down) = (a.x - b.x, a.y - b.y)
  across * across + down * down <= snap_distance * snap_distance
}

pub spec fn has_landed(layout: Layout, thing: Thing, outlines: Outlines) -> Bool {
  match thing {
    :her => layout.her.pose == outlines.her.pose
    :joint(_) => layout.her == outlines.her
    :piece(i) => i < outlines.pieces.size and layout.pieces[i].pose == outlines.pieces[i].pose
  }
}

// The limits as the rules give them, kept apart from the code that's checked against them.
spec fn is_close_enough(layout: Layout, thing: Thing, outlines: Outlines) -> Bool {
  if thing is :piece(i) and i >= outlines.pieces.size { return false }
  outlined = if thing is :piece(i) { outlines.pieces[i].pose } else { outlines.her.pose }
  (at, goal) = match thing {
    :joint(_) => (layout.her.lure(), outlines.her.lure())
    else => (pose_of(layout, thing).at, outlined.at)
  }

  turn = pose_of(layout, thing).angle - outlined.angle
  is_aligned = match thing {
    :joint(_) => layout.her.pose == outlines.her.pose
    else => -10 <= turn <= 10 or turn <= -350 or turn >= 350
  }

  is_aligned and (at.x - goal.x) * (at.x - goal.x) + (at.y - goal.y) * (at.y - goal.y) <= 225
}

// The layout with her or a piece on its outline, and the rod bent like this.
spec fn placed(layout: Layout, thing: Thing, outlines: Outlines, rod: [Degrees; 3]) -> Layout {
  var changed = layout
  changed.her.rod = rod
  if thing is :her { changed.her.pose = outlines.her.pose }
  if thing is :piece(i) { changed.pieces[i].pose = outlines.pieces[i].pose }
  changed
}
