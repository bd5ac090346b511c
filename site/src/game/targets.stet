// What the pointer is pointing at.
import ../rules/angler
import ../rules/layout { Layout, sea_height, sea_width }
import ../rules/moves { Thing, can_move, pose_of }
import ../rules/shape { Shape }
import ../rules/vec { Vec }
import ./swim { Swim }

pub type Target = thing(Thing) | handle(Thing) | watcher(Int)

const handle_gap = 26.0
const handle_margin = 16.0
const close_reach = 14.0

// From a watcher's eye, this takes in its tail and its thought bubble.
const fish_radius = 54.0

// Everything that the player can move.
pub fn things(layout: Layout) -> List<Thing> {
  var all: List<Thing> = [:her]
  for joint in reverse 0..=angler.lure_joint { all.push(:joint(joint)) }
  for i in 0..layout.pieces.size { all.push(:piece(i)) }
  all.filter(thing => can_move(layout, thing))
}

pub fn name_of(layout: Layout, thing: Thing) -> Text {
  match thing {
    :her => "Anglerfish"
    :joint(joint) => if joint == angler.lure_joint { "Lure" } else { "Rod joint {joint + 1}" }
    :piece(i) => layout.pieces[i].kind.label
  }
}

pub fn shape_of(layout: Layout, thing: Thing) -> Shape? {
  match thing {
    :her => layout.her.shape()
    :piece(i) => layout.pieces[i].shape()
    :joint(_) => none
  }
}

// A solid thing has a handle beyond each end, to turn it by.
pub fn handles(layout: Layout, thing: Thing) -> List<Vec> {
  shape = shape_of(layout, thing) else return []
  pose = pose_of(layout, thing)
  center = Vec.at(pose.at)
  radius = shape.edges.map(edge => center.distance(Vec.at(edge.from))).max() else 0.0
  arm = Vec.toward(pose.radians()) * (radius + handle_gap)
  [kept_in_sea(center + arm), kept_in_sea(center - arm)]
}

fn kept_in_sea(at: Vec) -> Vec {
  Vec(
    at.x.clamp(handle_margin, F64(sea_width) - handle_margin),
    at.y.clamp(handle_margin, F64(sea_height) - handle_margin),
  )
}

// `reach` is how far the pointer may miss by. Only the chosen thing has handles.
pub fn target_at(
  layout: Layout,
  swims: [Swim],
  chosen: Thing?,
  pointer: Vec,
  reach: F64,
) -> Target? {
  var distances = List<(Target, F64)>()
  for thing in things(layout) {
    distances.push((:thing(thing), distance_to(layout, thing, pointer)))
  }

  for i, fish in swims {
    distances.push((:watcher(i), max(pointer.distance(fish.place()) - fish_radius, 0.0)))
  }

  // These come later, so that a fish wins over another's route that it's swimming across.
  for i, fish in layout.watchers {
    if not fish.swims() { continue }
    distances.push((:watcher(i), max(pointer.distance_to_edge(fish.route()) - close_reach, 0.0)))
  }

  if chosen is some(thing) {
    for handle in handles(layout, thing) {
      distances.push((:handle(thing), pointer.distance(handle) - close_reach))
    }
  }

  (target, distance) = try distances.min_by(entry => entry.1)
  if distance <= reach { target } else { none }
}

// This is negative right beside a joint, which so wins over whatever lies under it.
fn distance_to(layout: Layout, thing: Thing, pointer: Vec) -> F64 {
  if shape_of(layout, thing) is some(shape) { return shape.distance(pointer.nearest_point()) }
  pointer.distance(Vec.at(pose_of(layout, thing).at)) - close_reach
}
