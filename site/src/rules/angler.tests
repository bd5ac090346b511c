import ./geometry

const straight = Angler { pose: Pose(600, 400, 0), rod: [0, 0, 0] }

type Offset = Int where -100 <= it <= 100

test "the rod grows from her brow, whichever way she faces" {
  expect straight.lure() == Point(797, 360)
  expect Angler { ..straight, pose: Pose(600, 400, 180) }.lure() == Point(403, 360)
}

test "the lure goes anywhere within reach" (
  angle: Degrees,
  rod: [Degrees; 3],
  x: Offset,
  y: Offset,
) {
  her = Angler { pose: Pose(600, 400, angle), rod }
  target = (Vec.at(her.place(rod_root)) + Vec(F64(x), F64(y))).nearest_point()
  expect Vec.at(her.reaching(lure_joint, target).lure()).distance(Vec.at(target)) < 4.0
}

test "the rod points at what it can't reach, and doesn't stretch" {
  expect straight.reaching(lure_joint, Point(635, 0)).lure() == Point(635, 198)
}

test "bending the first joint carries the rest of the rod along" {
  expect straight.reaching(0, Point(635, 0)).rod == [270, 0, 0]
}

// The proof that no sight line passes through her rests on this. Rounding could differ a little
// from place to place, so the test tries several.
test "her outline is simple at every angle" {
  (x, y) = each((60, 60), (600, 400), (1141, 659))
  edges = Angler { pose: Pose(x, y, each(0..360)) }.shape().edges
  expect edges.size == outline.size
  claim geometry.is_simple(edges)
}
