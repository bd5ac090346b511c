// Whole scenes, played by real moves and checked against a plain model of sight.
import ../rules/geometry { Point }
import ../rules/layout { Layout }
import ../rules/moves { moved, pose_of }
import ../rules/plain { is_clear, is_hidden }
import ../rules/shape { Degrees }
import ../rules/vec { Vec }
import ./progress { charted, scene_numbered }
import ./targets

type Number = u32 where it < 15
type Offset = Int where -60 <= it <= 60
data Slip { thing: u8, dx: Offset, dy: Offset, angle: Degrees? }

fn check_verdicts(layout: Layout) {
  walls = layout.pieces.flat_map(piece => piece.shape().edges)
  outline = layout.her.shape().edges
  lure = Vec.at(layout.her.lure())
  for i, verdict in layout.survey().verdicts() {
    eye = layout.watchers[i].post()
    if verdict is :alarmed(glimpse) {
      spot = Vec.along(glimpse.spot.edge, glimpse.spot.at.to_float())
      expect is_clear(eye, spot, walls) and is_clear(eye, spot, outline)
      continue
    }

    expect if verdict is :fooled {
      is_clear(eye, lure, walls) and is_clear(eye, lure, outline)
    } else {
      is_hidden(eye, lure, walls)
    }

    for share in [0.0, 0.3, 0.6] {
      expect outline.all(edge => is_hidden(eye, Vec.along(edge, share), walls))
    }
  }
}

// Starting from an answer keeps her near the edges of the shadows, where a mistake would show.
test "verdicts match the model, and no sight line passes through her" (
  number: Number,
  slips: List<Slip>,
) {
  var layout = scene_numbered(number).solved()
  things = targets.things(layout)
  for slip in slips {
    thing = things[Int(slip.thing) % things.size]
    at = pose_of(layout, thing).at
    layout = moved(layout, thing, :pull(Point(at.x + slip.dx, at.y + slip.dy)))
    if slip.angle is some(angle) { layout = moved(layout, thing, :turn(angle)) }
    check_verdicts(layout)
  }
}

// A thing may have to wait for another to leave its place, so this goes round several times.
test "moving everything onto its hint wins the scene" {
  numbers = charted + List.filled_by(12, i => u32(12 + i))
  scene = scene_numbered(numbers[each(0..numbers.size)])
  var layout = scene.start
  for _ in 0..6 {
    for thing in targets.things(layout).reversed() {
      goal = pose_of(scene.solved(), thing)
      layout = moved(moved(layout, thing, :pull(goal.at)), thing, :turn(goal.angle))
    }
  }

  expect layout.survey().is_won
}
