import ./geometry
import ./layout { Layout }
import ./survey { verdicts_of }
import ./watcher { Watcher }

const straight = Angler { pose: Pose(600, 400, 0), rod: [0, 0, 0] }

type Offset = Int where -100 <= it <= 100

test "the rod grows from her brow, whichever way she faces" {
  expect straight.lure() == Point(797, 360)
  expect Angler { ..straight, pose: Pose(600, 400, 180) }.lure() == Point(403, 360)
}

test "the lure goes anywhere within reach" (
  angle: Degrees,
  rod: [Degrees; 3],
  x: Offset,
  y: Offset,
) {
  her = Angler { pose: Pose(600, 400, angle), rod }
  target = (Vec.at(her.place(rod_root)) + Vec(F64(x), F64(y))).nearest_point()
  expect Vec.at(her.reaching(lure_joint, target).lure()).distance(Vec.at(target)) < 1.5
}

type Step = Int where -1 <= it <= 1

// The first joint is left out, since it can only go round a circle.
test "a joint follows the smallest pull that leaves some slack in the rod" (
  angle: Degrees,
  rod: [Degrees; 3],
  x: Step,
  y: Step,
) {
  (her, pull) = (Angler { pose: Pose(600, 400, angle), rod }, Vec(F64(x), F64(y)))
  for joint in 1..=lure_joint {
    from = Vec.at(her.joint(joint))
    slack = link_length * F64(joint + 1) - (from + pull).distance(Vec.at(her.place(rod_root)))
    if slack < 2.0 or (x, y) == (0, 0) { continue }
    gone = Vec.at(her.reaching(joint, (from + pull).nearest_point()).joint(joint)) - from
    expect gone.x * pull.x + gone.y * pull.y > 0.0 and gone.distance(pull) < 1.5
  }
}

test "a rod that's folded back along itself still reaches its target" {
  her = Angler { pose: Pose(600, 400, 7), rod: [191, 191, 0] }
  target = Vec.at(her.place(rod_root)) + Vec(-56.0, -18.0)
  expect Vec.at(her.reaching(lure_joint, target.nearest_point()).lure()).distance(target) < 1.5
}

test "the rod points at what it can't reach, and doesn't stretch" {
  expect straight.reaching(lure_joint, Point(635, 0)).lure() == Point(635, 198)
}

test "bending the first joint carries the rest of the rod along" {
  expect straight.reaching(0, Point(635, 0)).rod == [270, 0, 0]
}

// The proof that no sight line passes through her rests on this. Rounding could differ a little
// from place to place, so the test tries several.
test "her outline is simple at every angle" {
  (x, y) = each((60, 60), (600, 400), (1141, 659))
  edges = Angler { pose: Pose(x, y, each(0..360)) }.shape().edges
  expect edges.size == outline.size
  claim geometry.is_simple(edges)
}

// Undoes a pose by angle and distance. Her back is up whichever way she faces.
fn in_her_drawing(at: Vec, pose: Pose) -> Vec {
  offset = at - Vec.at(pose.at)
  turn = offset.angle() - F64(pose.angle).to_radians()
  faces_left = F64(pose.angle).to_radians().cos() < -1e-9
  Vec.toward(if faces_left { -turn } else { turn }) * offset.length()
}

// Her parts as they look in her drawing, whatever `outline` calls them.
fn part_drawn_at(at: Vec) -> Part {
  if at.x < -50.0 { return :tail }
  if at.x > 0.0 and at.y.abs() < 18.0 { return :teeth }
  if at.y < 0.0 {
    return if at.x < 2.0 { :spines } else { :brow }
  }

  if at.x > 36.0 { :jaw } else { :belly }
}

test "at every angle she keeps her shape, and each edge is named for the part that's drawn there" {
  pose = Pose(600, 400, each(0..360))
  for i, skin in (Angler { pose }).body() {
    (x, y, _) = outline[i]
    expect in_her_drawing(Vec.at(skin.edge.from), pose).distance(Vec(x, y)) < 0.71
    expect skin.part == part_drawn_at(in_her_drawing(Vec.along(skin.edge, 0.5), pose))
  }
}

fn part_seen_from(x: geometry.Coordinate, y: geometry.Coordinate) -> Part? {
  layout = Layout { her: straight, pieces: [], watchers: [Watcher(x, y)] }
  [:alarmed(alarm)] = verdicts_of(layout) else return none
  alarm.part
}

// From straight below, her jaw shows as well as her belly, and is the more frightening.
test part_seen_from {
  1000, 400 => :teeth
  600, 700  => :jaw
  300, 500  => :belly
  490, 403  => :tail
}
