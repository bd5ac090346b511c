// How things answer to being pulled and turned. Everything is solid: a thing slides along whatever
// is in its way, and hops over once there's room on the far side. The rod bends out of the way.
import ./angler { Angler, Joint }
import ./geometry { Point }
import ./layout { Layout, has_room, is_link_free, sea_width }
import ./scenery { Piece }
import ./shape { Degrees, Pose, Shape, degrees }
import ./vec { Vec }

pub type Thing = her | joint(Joint) | piece(Size)
pub type Move = pull(Point) | turn(Degrees)

pub fn can_move(layout: Layout, thing: Thing) -> Bool {
  :piece(i) = thing else return true
  i < layout.pieces.size and not layout.pieces[i].kind.is_fixed
}

pub fn pose_of(layout: Layout, thing: Thing) -> Pose {
  match thing {
    :her => layout.her.pose
    :joint(joint) => Pose { at: layout.her.joint(joint), angle: layout.her.rod[joint] }
    :piece(i) => layout.pieces[i].pose
  }
}

// Whether two layouts have the same watchers and the same pieces, with those that are fixed in the
// same places.
pub fn is_same_puzzle(a: Layout, b: Layout) -> Bool {
  a.watchers == b.watchers and a.pieces.size == b.pieces.size and every i, piece in a.pieces {
    b.pieces[i].kind == piece.kind and (not piece.kind.is_fixed or b.pieces[i] == piece)
  }
}

// Makes as much of the move as there's room for. Given a `resting_rod`, the rod springs back as
// near to that as it can.
pub fn moved(
  layout: Layout,
  thing: Thing,
  move: Move,
  resting_rod: [Degrees; 3]? = none,
) -> Layout {
  claim result == layout or result.is_legal()
  claim is_same_puzzle(layout, result)

  // Moving one thing never disturbs another that the player has placed, apart from the rod.
  claim thing is :her or result.her.pose == layout.her.pose
  claim every i, piece in layout.pieces {
    (thing is :piece(moving) and moving == i) or result.pieces[i] == piece
  }

  if not can_move(layout, thing) { return layout }
  var proposed = layout
  if resting_rod is some(rod) { proposed.her.rod = rod }
  match (thing, move) {
    (:joint(joint), :pull(target)) => proposed.her = layout.her.reaching(joint, target)
    (:joint(joint), :turn(angle)) => proposed.her.rod[joint] = angle
    (:her, _) => proposed.her.pose = Mover(layout, thing).pose_after(move)
    (:piece(i), _) => proposed.pieces[i].pose = Mover(layout, thing).pose_after(move)
  }

  proposed.her = with_rod_freed(proposed.her, proposed.shapes())
  if proposed.is_legal() { proposed } else { layout }
}

// The first place with room for a solid thing, past the next obstacle in this direction.
pub fn far_side(layout: Layout, thing: Thing, direction: Vec) -> Point? {
  if thing is :joint(_) { return none }
  (mover, start) = (Mover(layout, thing), pose_of(layout, thing))
  var has_met_obstacle = false
  for distance in 1..sea_width {
    at = (Vec.at(start.at) + direction.with_length(F64(distance))).nearest_point()
    fits = mover.fits(Pose { ..start, at })
    if fits and has_met_obstacle { return at }
    if not fits { has_met_obstacle = true }
  }

  none
}

// Swings each link in turn by the least angle that frees it.
pub fn with_rod_freed(her: Angler, scenery: [Shape]) -> Angler {
  var bent = her
  for joint in 0..=angler.lure_joint {
    for attempt in 0..180 {
      swing = if attempt % 2 == 0 { attempt } else { -attempt }
      bent.rod[joint] = degrees(her.rod[joint] + swing)
      if is_link_free(bent, joint, scenery) { break }
    }
  }

  bent
}

// A solid thing that's on the move, among the others that stay still.
type Mover { layout: read Layout, thing: Thing, others: List<Shape> }

fn Mover.new(layout: Layout, thing: Thing) -> Mover {
  var others = layout.shapes()
  if thing is :piece(i) { others[i] = layout.her.shape() }
  Mover { layout, thing, others }
}

fn Mover.fits(self, pose: Pose) -> Bool {
  shape = match @thing {
    :piece(i) => Piece { kind: @layout.pieces[i].kind, pose }.shape()
    else => Angler { pose }.shape()
  }

  has_room(shape, @others, @layout.watchers)
}

fn Mover.pose_after(self, move: Move) -> Pose {
  start = pose_of(@layout, @thing)
  match move {
    :pull(at) if @fits(Pose { ..start, at }) => Pose { ..start, at }
    :pull(at) => @slide(start, Vec.at(at))
    :turn(angle) => @squeeze_in(Pose { ..start, angle }) else start
  }
}

// Takes ever smaller steps, for as long as one of them gets nearer.
fn Mover.slide(self, start: Pose, target: Vec) -> Pose {
  var pose = start
  for stride in [27.0, 9.0, 3.0, 1.0] {
    while @step_toward(pose, target, stride) is some(next) { pose = next }
  }

  pose
}

fn Mover.step_toward(self, pose: Pose, target: Vec, stride: F64) -> Pose? {
  left = target.distance(Vec.at(pose.at))
  nearer = ring(pose, stride).filter(next => target.distance(Vec.at(next.at)) < left)
  nearer.sorted_by(next => target.distance(Vec.at(next.at))).first_where(next => @fits(next))
}

// A thing that's turned against another pushes itself a little way off.
fn Mover.squeeze_in(self, pose: Pose) -> Pose? {
  for radius in [0.0, 2.0, 5.0, 9.0, 15.0, 24.0, 36.0] {
    if ring(pose, radius).first_where(next => @fits(next)) is some(found) { return found }
  }

  none
}

fn ring(pose: Pose, radius: F64) -> List<Pose> {
  List.filled_by(16, i => {
    offset = Vec.toward((F64(i) * 22.5).to_radians()) * radius
    Pose { ..pose, at: (Vec.at(pose.at) + offset).nearest_point() }
  })
}
