// Endless scenes. Each is made backward: hide her first, then look for places from which a watcher
// would be fooled, and then scatter the pieces.
import random { Rng }
import ../rules/angler { Angler }
import ../rules/geometry { Point }
import ../rules/layout { Layout, sea_height, sea_width, shy_radius }
import ../rules/moves { moved }
import ../rules/scenery { Kind, Piece }
import ../rules/shape { Pose, degrees }
import ../rules/sight
import ../rules/vec { Vec }
import ../rules/verdict { Stage }
import ./scene { Answer, Scene }

const watcher_spacing = 150.0

// A depth always gives the same scene. There are more watchers than pieces, and more of both
// further down.
pub fn scene_at(depth: Int) -> Scene {
  claim is_fair(result)

  var rng = random.new(depth)
  piece_count = min(2 + depth / 3, 4)
  watcher_count = piece_count + rng.between(2, 3)
  loop {
    var solved = hideout(edit rng, piece_count)
    if not solved.is_legal() { continue }
    solved.watchers = gullible_places(edit rng, solved, watcher_count)
    if solved.watchers.size < watcher_count or not is_surrounded(solved) { continue }
    scene = Scene {
      title: "The Trench, {(1000 + 100 * depth).with_commas()} m down",
      advice: "Nobody has charted these waters, but there is always a way to hide.",
      start: scattered(edit rng, solved),
      answer: Answer {
        her: solved.her,
        poses: solved.pieces[..piece_count].map(piece => piece.pose),
      },
    }

    if is_fair(scene) { return scene }
  }
}

pub fn is_fair(scene: Scene) -> Bool {
  scene.solved().survey().is_won
    and scene.solved().is_legal()
    and scene.start.survey().fooled == 0
    and scene.start.is_legal()
}

// Watchers that all look from one side could be fooled with a single piece. The directions to
// watchers that are spread out mostly cancel.
fn is_surrounded(layout: Layout) -> Bool {
  var total = Vec(0.0, 0.0)
  for eye in layout.watchers {
    total += (Vec.at(eye) - Vec.at(layout.her.pose.at)).with_length(1.0)
  }

  total.length() < 0.55 * F64(layout.watchers.size)
}

// She lies near the middle, with the pieces standing round her like screens.
fn hideout(edit rng: Rng, piece_count: Size) -> Layout {
  her = Angler {
    pose: Pose {
      at: somewhere(edit rng, 280),
      angle: degrees(180 * rng.below(2) + rng.between(-25, 25)),
    },
    rod: [rng.between(250, 300), rng.between(240, 320), rng.between(230, 340)],
  }

  var pieces = List<Piece>()
  for kind in rng.sample(Kind.all.filter(kind => not kind.is_fixed), piece_count) {
    bearing = rng.below(360)
    at = Vec.at(her.pose.at) + Vec.toward(F64(bearing).to_radians()) * F64(rng.between(100, 260))
    pieces.push(Piece { kind, pose: Pose { at: at.nearest_point(), angle: degrees(bearing - 90) } })
  }

  for _ in 0..rng.between(1, 3) {
    pose = Pose { at: somewhere(edit rng, 30), angle: rng.below(360) }
    pieces.push(Piece { kind: :coral, pose })
  }

  Layout { her, pieces, watchers: [] }
}

fn gullible_places(edit rng: Rng, layout: Layout, count: Int) -> List<Point> {
  stage = layout.stage()
  shapes = layout.shapes() + [layout.her.shape()]
  var places = List<Point>()
  for _ in 0..300 {
    eye = somewhere(edit rng, 60)
    if places.any(other => Vec.at(other).distance(Vec.at(eye)) < watcher_spacing) { continue }
    if not has_leeway(eye, stage) { continue }
    if shapes.any(shape => shape.distance(eye) < shy_radius + 20.0) { continue }
    places.push(eye)
    if places.size == count { break }
  }

  places
}

// A quick guess that a watcher anywhere near here is fooled, so that the answer needn't be matched
// to the pixel. It only looks at her corners, and `is_fair` has the last word.
fn has_leeway(eye: Point, stage: Stage) -> Bool {
  [(-16, 0), (16, 0), (0, -16), (0, 16)].all(((dx, dy)) => {
    near = Point(eye.x + dx, eye.y + dy)
    sight.can_see(near, stage.lure, stage.walls)
      and not stage.body.any(skin => sight.can_see(near, skin.edge.from, stage.walls))
  })
}

// Everything is moved as a player could move it, so the layout stays legal.
fn scattered(edit rng: Rng, solved: Layout) -> Layout {
  var layout = solved
  for i in 0..solved.pieces.size {
    layout = moved(layout, :piece(i), :pull(somewhere(edit rng, 110)))
    layout = moved(layout, :piece(i), :turn(rng.below(360)))
  }

  layout = moved(layout, :her, :pull(somewhere(edit rng, 220)))
  moved(layout, :her, :turn(180 * rng.below(2)), resting_rod: angler.drooping_rod)
}

fn somewhere(edit rng: Rng, margin: Int) -> Point {
  x = rng.between(margin, sea_width - margin)
  Point(x, rng.between(margin, sea_height - margin))
}
