// A thing that's let go near its outline snaps onto it.
import ./angler { Angler }
import ./geometry { Point }
import ./layout { Layout }
import ./moves { Thing, can_move, is_same_puzzle, pose_of, with_rod_freed }
import ./scenery { Piece }
import ./shape { Degrees, Pose }

const snap_distance = 15
const snap_angle = 10

// What the hints are showing: her, her rod, and the first few pieces, as they lie in the answer.
pub data Outlines { her: Angler, pieces: List<Piece> }

// Lands the thing exactly on its outline if it's near enough and there's room, and otherwise
// changes nothing. `resting_rod` is how the rod was bent before the drag.
pub fn snapped(
  layout: Layout,
  thing: Thing,
  outlines: Outlines,
  resting_rod: [Degrees; 3],
) -> Layout {
  claim result == layout or (result.is_legal() and has_landed(result, thing, outlines))
  claim is_same_puzzle(layout, result)

  // It never snaps from too far, and always does from near enough if there's room.
  spec is_close = is_close_enough(layout, thing, outlines)
  claim if not is_close { result == layout }
  claim if is_close { result == landing(layout, thing, outlines, resting_rod) }

  // A snap never disturbs anything else that the player has placed, apart from the rod.
  claim thing is :her or result.her.pose == layout.her.pose
  claim every i, piece in layout.pieces {
    (thing is :piece(moving) and moving == i) or result.pieces[i] == piece
  }

  if not can_move(layout, thing) or not is_in_reach(layout, thing, outlines) { return layout }
  var proposed = copy layout
  match thing {
    :her => proposed.her.pose = outlines.her.pose
    :piece(i) => proposed.pieces[i].pose = outlines.pieces[i].pose
    :joint(_) => proposed.her.rod = outlines.her.rod
  }

  for rod in rods_to_try(proposed, thing, resting_rod) {
    proposed.her.rod = rod
    if proposed.is_legal() { return proposed }
  }

  layout
}

// A rod that snaps has to keep its outline's bend. Otherwise it springs back if the drag had pushed
// it aside, and only gives way if it has to.
fn rods_to_try(landed: Layout, thing: Thing, resting_rod: [Degrees; 3]) -> List<[Degrees; 3]> {
  if thing is :joint(_) { return [landed.her.rod] }
  [resting_rod, landed.her.rod, with_rod_freed(landed.her, landed.shapes()).rod]
}

// Whether the thing lies exactly on its own outline. Any joint stands for the whole rod.
pub fn is_on_outline(layout: Layout, thing: Thing, outlines: Outlines) -> Bool {
  match thing {
    :her => layout.her.pose == outlines.her.pose
    :joint(_) => layout.her.rod_points() == outlines.her.rod_points()
    :piece(i) => i < outlines.pieces.size and layout.pieces[i].pose == outlines.pieces[i].pose
  }
}

pub fn is_in_reach(layout: Layout, thing: Thing, outlines: Outlines) -> Bool {
  match thing {
    :her => is_lined_up(layout.her.pose, outlines.her.pose)
    :joint(_) =>
      layout.her.pose == outlines.her.pose and is_near(layout.her.lure(), outlines.her.lure())
    :piece(i) =>
      i < outlines.pieces.size and is_lined_up(layout.pieces[i].pose, outlines.pieces[i].pose)
  }
}

fn is_lined_up(a: Pose, b: Pose) -> Bool {
  turn = (a.angle - b.angle).abs()
  is_near(a.at, b.at) and min(turn, 360 - turn) <= snap_angle
}

fn is_near(a: Point, b: Point) -> Bool {
  (across, down) = (a.x - b.x, a.y - b.y)
  across * across + down * down <= snap_distance * snap_distance
}

// The rest of this file gives the rules, apart from the code that's checked against them.

pub spec fn has_landed(layout: Layout, thing: Thing, outlines: Outlines) -> Bool {
  match thing {
    :her => layout.her.pose == outlines.her.pose
    :joint(_) => layout.her == outlines.her
    :piece(i) => i < outlines.pieces.size and layout.pieces[i].pose == outlines.pieces[i].pose
  }
}

// Within 15 units and 10 degrees. The rod goes by its lure, and only while she's on her outline.
pub spec fn is_close_enough(layout: Layout, thing: Thing, outlines: Outlines) -> Bool {
  if not can_move(layout, thing) { return false }
  if thing is :piece(i) and i >= outlines.pieces.size { return false }
  outlined = if thing is :piece(i) { outlines.pieces[i].pose } else { outlines.her.pose }
  (at, goal) = match thing {
    :joint(_) => (layout.her.lure(), outlines.her.lure())
    else => (pose_of(layout, thing).at, outlined.at)
  }

  turn = pose_of(layout, thing).angle - outlined.angle
  is_aligned = match thing {
    :joint(_) => layout.her.pose == outlines.her.pose
    else => -10 <= turn <= 10 or turn <= -350 or turn >= 350
  }

  is_aligned and (at.x - goal.x) * (at.x - goal.x) + (at.y - goal.y) * (at.y - goal.y) <= 225
}

// How things lie once a thing that's close enough has been let go.
pub spec fn landing(
  layout: Layout,
  thing: Thing,
  outlines: Outlines,
  resting_rod: [Degrees; 3],
) -> Layout {
  if thing is :joint(_) {
    bent = Layout { ..layout, her: outlines.her }
    return if bent.is_legal() { bent } else { layout }
  }

  sprung_back = placed(layout, thing, outlines, resting_rod)
  if sprung_back.is_legal() { return sprung_back }
  as_let_go = placed(layout, thing, outlines, layout.her.rod)
  if as_let_go.is_legal() { return as_let_go }
  given_way = placed(layout, thing, outlines, with_rod_freed(as_let_go.her, as_let_go.shapes()).rod)
  if given_way.is_legal() { given_way } else { layout }
}

// The layout with her or a piece on its outline, and the rod bent like this.
spec fn placed(layout: Layout, thing: Thing, outlines: Outlines, rod: [Degrees; 3]) -> Layout {
  var changed = layout
  changed.her.rod = rod
  if thing is :her { changed.her.pose = outlines.her.pose }
  if thing is :piece(i) { changed.pieces[i].pose = outlines.pieces[i].pose }
  changed
}
