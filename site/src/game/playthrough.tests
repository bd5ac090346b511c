// Whole scenes, played by real moves and checked against a plain model of sight.
import random
import ../rules/geometry { Point }
import ../rules/layout { Layout }
import ../rules/moves { Thing, moved, pose_of }
import ../rules/plain { is_clear, is_hidden }
import ../rules/shape { Degrees }
import ../rules/snap { is_on_outline }
import ../rules/vec { Vec }
import ./atlas { trench_at }
import ./numbering { SceneNumber, charted, scene_numbered }
import ./play { Grip, Play }
import ./scene { Scene }
import ./targets

const numbers: List<SceneNumber> = charted + [1100, 1200, 1300, 2000, 3000].map(trench_at)
type Choice = Int where 0 <= it < numbers.size
type Offset = Int where -60 <= it <= 60
data Slip { thing: u8, dx: Offset, dy: Offset, angle: Degrees? }

fn check_verdicts(layout: Layout) {
  walls = layout.pieces.flat_map(piece => piece.shape().edges)
  outline = layout.her.shape().edges
  lure = Vec.at(layout.her.lure())
  for i, report in layout.survey().reports {
    (spot, verdict) = (report.spot, report.verdict)
    expect layout.watchers[i].spots().has(spot)
    if verdict is :alarmed(glimpse) {
      exposed = Vec.along(glimpse.point.edge, glimpse.point.at.to_float())
      expect is_clear(spot, exposed, walls) and is_clear(spot, exposed, outline)
      continue
    }

    if verdict is :unaware { expect is_hidden(spot, lure, walls) }

    // The model is slow, so it tries both ends of a route and every fortieth spot between.
    for near in layout.watchers[i].spots().chunks(40).map(run => run[0])
        + layout.watchers[i].ends()[1..] {
      if verdict is :fooled {
        expect is_clear(near, lure, walls) and is_clear(near, lure, outline)
      }

      for share in [0.0, 0.3, 0.6] {
        expect outline.all(edge => is_hidden(near, Vec.along(edge, share), walls))
      }
    }
  }
}

// Starting from an answer keeps her near the edges of the shadows, where a mistake would show.
test "verdicts match the model, and no sight line passes through her" (
  choice: Choice,
  slips: List<Slip>,
) {
  var layout = scene_numbered(numbers[choice]).solved()
  things = targets.things(layout)
  for slip in slips {
    thing = things[Int(slip.thing) % things.size]
    at = pose_of(layout, thing).at
    layout = moved(layout, thing, :pull(Point(at.x + slip.dx, at.y + slip.dy)))
    if slip.angle is some(angle) { layout = moved(layout, thing, :turn(angle)) }
    check_verdicts(layout)
  }
}

// A thing may have to wait for another to leave its place, so this goes round several times.
fn onto_hints(scene: Scene, from: Layout) -> Layout {
  var layout = from
  for _ in 0..6 {
    for thing in targets.things(layout).reversed() {
      goal = pose_of(scene.solved(), thing)
      layout = moved(moved(layout, thing, :pull(goal.at)), thing, :turn(goal.angle))
    }
  }

  layout
}

test "moving everything onto its hint wins the scene" {
  played = charted + List.filled_by(12, i => trench_at(1100 + 100 * i))
  scene = scene_numbered(played[each(0..played.size)])
  expect onto_hints(scene, scene.start).survey().is_won
}

// Two things may be in each other's way, or one may have no room to turn, until it's put aside.
fn can_be_won(number: SceneNumber) -> Bool {
  scene = scene_numbered(number)
  var rng = random.new(Int(number)), layout = onto_hints(scene, scene.start)
  for _ in 0..20 {
    if layout.survey().is_won { return true }
    for thing in targets.things(layout) {
      goal = pose_of(scene.solved(), thing)
      if pose_of(layout, thing) == goal { continue }
      aside = Point(rng.between(100, 1100), rng.between(100, 620))
      layout = moved(moved(layout, thing, :pull(aside)), thing, :turn(goal.angle))
    }

    layout = onto_hints(scene, layout)
  }

  false
}

test "the hints win each trench scene from 2,000 m to 4,900 m" {
  expect can_be_won(trench_at(100 * each(20..=49)))
}

fn let_go(edit play: Play, thing: Thing, grip: Grip, from: Vec, to: Vec) {
  center = Vec.at(pose_of(play.layout, thing).at)
  play.grab(thing, grip, center + from)
  play.drag_to(center + to)
  play.release(hints_shown: play.scene.hint_count())
}

fn drag_to(edit play: Play, thing: Thing, to: Vec) {
  let_go(edit play, thing, :pulling, Vec(0.0, 0.0), to - Vec.at(pose_of(play.layout, thing).at))
}

// Takes a thing aside, where it may have room to turn, and then to within 5 units and 3 degrees of
// its outline, but never exactly onto it.
fn copy_by_eye(edit play: Play, thing: Thing, edit rng: random.Rng) {
  goal = pose_of(play.scene.solved(), thing)
  if thing is not :joint(_) {
    drag_to(edit play, thing, Vec.at(Point(rng.between(100, 1100), rng.between(100, 620))))
    from = Vec.toward(pose_of(play.layout, thing).radians())
    to = Vec.toward(F64(goal.angle + rng.between(-3, 3)).to_radians())
    let_go(edit play, thing, :turning, from, to)
  }

  slip = Vec.toward(F64(rng.below(360)).to_radians()) * F64(rng.between(1, 5))
  drag_to(edit play, thing, Vec.at(goal.at) + slip)
}

// A thing may have to wait for another to leave its outline, so this goes round several times.
test "copying the hints by eye wins each charted scene" {
  set_time_limit(2m)
  var play = Play(charted[each(0..charted.size)]), rng = random.new(each(0..5))
  outlines = play.scene.outlines(play.scene.hint_count()) else panic("every scene has a hint")
  for _ in 0..10 {
    for thing in targets.things(play.layout).reversed() {
      if not is_on_outline(play.layout, thing, outlines) { copy_by_eye(edit play, thing, edit rng) }
    }
  }

  expect play.is_won()
}
