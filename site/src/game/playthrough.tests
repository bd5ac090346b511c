// Whole scenes, played by real moves and checked against a plain model of sight.
import random
import ../rules/geometry { Point }
import ../rules/layout { Layout }
import ../rules/moves { moved, pose_of }
import ../rules/plain { is_clear, is_hidden }
import ../rules/shape { Degrees }
import ../rules/vec { Vec }
import ./progress { charted, scene_numbered }
import ./scene { Scene }
import ./targets

const numbers: List<u32> = charted + [12, 13, 14, 21, 31]
type Choice = Int where 0 <= it < numbers.size
type Offset = Int where -60 <= it <= 60
data Slip { thing: u8, dx: Offset, dy: Offset, angle: Degrees? }

fn check_verdicts(layout: Layout) {
  walls = layout.pieces.flat_map(piece => piece.shape().edges)
  outline = layout.her.shape().edges
  lure = Vec.at(layout.her.lure())
  for i, report in layout.survey().reports {
    (eye, verdict) = (report.eye, report.verdict)
    expect layout.watchers[i].eyes().has(eye)
    if verdict is :alarmed(glimpse) {
      spot = Vec.along(glimpse.spot.edge, glimpse.spot.at.to_float())
      expect is_clear(eye, spot, walls) and is_clear(eye, spot, outline)
      continue
    }

    if verdict is :unaware { expect is_hidden(eye, lure, walls) }

    // The model is slow, so it tries both ends of a route and every fortieth spot between.
    for near in layout.watchers[i].eyes().chunks(40).map(run => run[0])
        + layout.watchers[i].ends()[1..] {
      if verdict is :fooled {
        expect is_clear(near, lure, walls) and is_clear(near, lure, outline)
      }

      for share in [0.0, 0.3, 0.6] {
        expect outline.all(edge => is_hidden(near, Vec.along(edge, share), walls))
      }
    }
  }
}

// Starting from an answer keeps her near the edges of the shadows, where a mistake would show.
test "verdicts match the model, and no sight line passes through her" (
  choice: Choice,
  slips: List<Slip>,
) {
  var layout = scene_numbered(numbers[choice]).solved()
  things = targets.things(layout)
  for slip in slips {
    thing = things[Int(slip.thing) % things.size]
    at = pose_of(layout, thing).at
    layout = moved(layout, thing, :pull(Point(at.x + slip.dx, at.y + slip.dy)))
    if slip.angle is some(angle) { layout = moved(layout, thing, :turn(angle)) }
    check_verdicts(layout)
  }
}

// A thing may have to wait for another to leave its place, so this goes round several times.
fn onto_hints(scene: Scene, from: Layout) -> Layout {
  var layout = from
  for _ in 0..6 {
    for thing in targets.things(layout).reversed() {
      goal = pose_of(scene.solved(), thing)
      layout = moved(moved(layout, thing, :pull(goal.at)), thing, :turn(goal.angle))
    }
  }

  layout
}

test "moving everything onto its hint wins the scene" {
  played = charted + List.filled_by(12, i => u32(12 + i))
  scene = scene_numbered(played[each(0..played.size)])
  expect onto_hints(scene, scene.start).survey().is_won
}

// Two things may be in each other's way, or one may have no room to turn, until it's put aside.
fn can_be_won(number: u32) -> Bool {
  scene = scene_numbered(number)
  var rng = random.new(number), layout = onto_hints(scene, scene.start)
  for _ in 0..20 {
    if layout.survey().is_won { return true }
    for thing in targets.things(layout) {
      goal = pose_of(scene.solved(), thing)
      if pose_of(layout, thing) == goal { continue }
      aside = Point(rng.between(100, 1100), rng.between(100, 620))
      layout = moved(moved(layout, thing, :pull(aside)), thing, :turn(goal.angle))
    }

    layout = onto_hints(scene, layout)
  }

  false
}

test "the hints win each trench scene from 2,000 m to 4,900 m" {
  expect can_be_won(u32(each(21..51)))
}
