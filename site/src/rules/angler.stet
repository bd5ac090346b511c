// The anglerfish: her outline, and her jointed rod. In her own drawing she faces right.
import ./geometry { Point, is_closed }
import ./shape { Degrees, Pose, Shape, degrees }
import ./vec { Vec }
import ./verdict { BodyEdge, Part }

// Each corner comes with the part that the edge after it belongs to.
pub const outline: List<(F64, F64, Part)> = [
  (60, -18, :teeth), (68, -6, :teeth), (73, 7, :teeth),
  (75, 18, :jaw), (69, 31, :jaw), (55, 41, :jaw),
  (36, 47, :belly), (14, 48, :belly), (-6, 44, :belly), (-20, 37, :belly), (-39, 41, :belly),
  (-36, 26, :belly),
  (-50, 12, :tail), (-66, 24, :tail), (-83, 27, :tail), (-77, 13, :tail), (-87, 3, :tail),
  (-78, -7, :tail), (-84, -22, :tail), (-66, -19, :tail),
  (-50, -8, :spines), (-38, -21, :spines), (-44, -39, :spines), (-28, -32, :spines),
  (-28, -50, :spines), (-14, -40, :spines), (-9, -55, :spines),
  (2, -43, :brow), (18, -44, :brow), (35, -40, :brow), (50, -31, :brow),
]

pub const rod_root = Vec(35.0, -40.0)
pub const drooping_rod: [Degrees; 3] = [290, 335, 35]
const link_length = 54.0

// The joints are counted from her brow, and the last one is the lure.
pub const lure_joint = 2
pub type Joint = Int where 0 <= it <= lure_joint

// `rod` has the direction of the link that leads to each joint, in her own drawing.
pub data Angler { pose: Pose, rod: [Degrees; 3] = drooping_rod }

// When she faces left she's mirrored, so that she never swims belly up.
pub fn Angler.is_mirrored(self) -> Bool { 90 < @pose.angle < 270 }

pub fn Angler.place(self, local: Vec) -> Point { @pose.place(@mirror(local)) }

fn Angler.mirror(self, local: Vec) -> Vec {
  if @is_mirrored() { Vec(local.x, -local.y) } else { local }
}

fn Angler.to_local(self, point: Point) -> Vec {
  offset = Vec.at(point) - Vec.at(@pose.at)
  @mirror(Vec.toward(offset.angle() - @pose.radians()) * offset.length())
}

pub fn Angler.shape(self) -> Shape {
  claim result.edges.size == outline.size and is_closed(result.edges)
  claim every i, corner in outline { result.edges[i].from == @place(Vec(corner.0, corner.1)) }

  Shape(outline.map(((x, y, _)) => @place(Vec(x, y))))
}

pub fn Angler.body(self) -> List<BodyEdge> {
  claim result.map(skin => skin.edge) == @shape().edges
  claim result.map(skin => skin.part) == outline.map(corner => corner.2)

  edges = @shape().edges
  List.filled_by(edges.size, i => BodyEdge { edge: edges[i], part: outline[i].2 })
}

// The rod's root, and then each joint.
fn Angler.local_rod(self) -> List<Vec> {
  var points: List<Vec> = [rod_root]
  for i, angle in @rod {
    points.push(points[i] + Vec.toward(F64(angle).to_radians()) * link_length)
  }

  points
}

pub fn Angler.rod_points(self) -> List<Point> { @local_rod().map(point => @place(point)) }
pub fn Angler.joint(self, joint: Joint) -> Point { @rod_points()[joint + 1] }
pub fn Angler.lure(self) -> Point { @joint(lure_joint) }

// Bends the rod to bring a joint as near to the target as it will go. It pulls the links toward
// the target and then back toward the root, until they settle.
pub fn Angler.reaching(self, joint: Joint, target: Point) -> Angler {
  // A joint that's kept still doesn't stir the rod, and no pull moves her.
  claim if @joint(joint) == target { result == self }
  claim result.pose == @pose

  if @joint(joint) == target { return self }
  goal = @to_local(target)
  var points = @local_rod()
  for round in 0..120 {
    if points[joint + 1].distance(goal) < 0.5 { break }

    // A straight rod that's pushed along its length has no reason to buckle, so give it one.
    if round == 40 and joint > 0 {
      points[1] += Vec.toward((goal - rod_root).angle() - 1.5) * 15.0
    }

    points[joint + 1] = goal
    for i in reverse 1..=joint { points[i] = linked_to(points[i + 1], points[i]) }
    for i in 0..=joint { points[i + 1] = linked_to(points[i], points[i + 1]) }
  }

  // Links that lie in a line settle very slowly, so this finishes the job.
  for i in 1..=joint {
    rest = link_length * F64(joint + 1 - i)
    if i == joint or points[i].distance(goal) > rest {
      points[i] = elbow(points[i - 1], goal, rest, points[i])
    }
  }

  points[joint + 1] = linked_to(points[joint], goal)
  var rod = @rod
  for i in 0..=joint { rod[i] = degrees((points[i + 1] - points[i]).degrees()) }
  Angler { ..self, rod: @fine_tuned(rod, joint, target) }
}

// Where a link that starts at `from` has to end, to leave as nearly as it can `rest` of the way to
// `to`. Of the two such places, this is the one on the side of `near`.
fn elbow(from: Vec, to: Vec, rest: F64, near: Vec) -> Vec {
  span = from.distance(to)
  if span == 0.0 { return near }
  cosine = (link_length * link_length - rest * rest + span * span) / (2.0 * link_length * span)
  bend = cosine.clamp(-1.0, 1.0).acos()
  left = from + Vec.toward((to - from).angle() - bend) * link_length
  right = from + Vec.toward((to - from).angle() + bend) * link_length
  if left.distance(near) < right.distance(near) { left } else { right }
}

// Rounding each link to a whole degree can undo all of a small pull, so this tries the angles on
// either side too. It would rather overshoot by a unit than fall a unit short and never move.
fn Angler.fine_tuned(self, rough: [Degrees; 3], joint: Joint, target: Point) -> [Degrees; 3] {
  var rods: List<[Degrees; 3]> = [rough]
  for link in 0..=joint {
    rods = rods.flat_map(rod => [0, -1, 1, -2, 2].map(swing => swung(rod, link, swing)))
  }

  start = Vec.at(@joint(joint))
  best = rods.min_by(rod => {
    end = Vec.at(Angler { ..self, rod }.joint(joint))
    (end.distance(Vec.at(target)), -end.distance(start))
  })

  best else panic("there's always a rod to try")
}

fn swung(take rod: [Degrees; 3], link: Joint, angle: Int) -> [Degrees; 3] {
  rod[link] = degrees(rod[link] + angle)
  rod
}

fn linked_to(anchor: Vec, point: Vec) -> Vec { anchor + (point - anchor).with_length(link_length) }
