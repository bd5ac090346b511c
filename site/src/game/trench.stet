// Endless scenes. Each is made backward: stand a piece beside her, post watchers where it hides
// her, do the same with the next piece, set some watchers swimming, and then scatter the pieces.
import random { Rng }
import ../rules/angler { Angler }
import ../rules/geometry { Point, Segment }
import ../rules/layout { Layout, is_in_sea, sea_height, sea_width, shy_radius }
import ../rules/moves { moved }
import ../rules/scenery { Kind, Piece }
import ../rules/shape { Pose, Shape, degrees }
import ../rules/sight
import ../rules/vec { Vec }
import ../rules/verdict { Stage }
import ../rules/watcher { Watcher, shortest_route }
import ./scene { Answer, Scene }

pub type Meters = distinct Int

// The trench has a scene at its top, and another at each level below that.
pub const top = Meters(1100)
pub const level_spacing = Meters(100)

const depths_that_add_a_swimmer: List<Meters> = [2000, 3000]

// These keep the fish clear of each other, and of the edge of the sea.
const watcher_spacing = 100.0
const route_spacing = 70.0
const watcher_margin = 60

// A route that ran straight at her would be no harder to fool than a post, so the first to be tried
// are long and cross the watcher's view. Later ones are shorter and slant more.
const route_tries = 600
const first_longest = 300
const last_longest = 120
const first_slant = 30  // In degrees, either way from straight across the view.
const last_slant = 75

// This leaves room for a route's ends to be rounded.
const shortest = shortest_route + 5

// How far the middle of a route may be from the watcher's post, across and down.
const route_stray = 120

// A long piece can hide her from two watchers at once.
const long_kinds: List<Kind> = [:shard, :slab, :plank, :hull]
const short_kinds: List<Kind> = [:pebble, :boulder, :jar, :anchor]

// A depth always gives the same scene. There are more watchers than pieces, and more of both
// further down.
pub fn scene_at(depth: Meters) -> Scene {
  claim is_fair(result)
  claim result.start.watchers.count(Watcher.swims)
    >= if depth >= 3000 { 2 } else if depth >= 2000 { 1 } else { 0 }

  level = 1 + (depth - top) / level_spacing
  var rng = random.new(level)
  (pairs, singles) = (if depth < 1500 { 2 } else { 3 }, 1 - level % 2)
  swimmers = depths_that_add_a_swimmer.count(from => depth >= from)
  loop {
    kinds = rng.sample(long_kinds, pairs) + rng.sample(short_kinds, singles)
    solved = hideout(edit rng, kinds, swimmers) else continue
    scene = Scene {
      title: "The Trench, {Int(depth).with_commas()} m down",
      advice: "Nobody has charted these waters, but there is always a way to hide.",
      start: scattered(edit rng, solved),
      answer: Answer {
        her: solved.her,
        poses: solved.pieces[..kinds.size].map(piece => piece.pose),
      },
    }

    if is_fair(scene) { return scene }
  }
}

pub fn is_fair(scene: Scene) -> Bool {
  scene.solved().survey().is_won
    and scene.solved().is_legal()
    and scene.start.survey().fooled == 0
    and scene.start.is_legal()
}

// The pieces stand on alternate sides of her, so that no one of them could do the whole job.
fn hideout(edit rng: Rng, kinds: [Kind], swimmers: Size) -> Layout? {
  claim if result is some(hidden) { hidden.watchers.count(Watcher.swims) >= swimmers }

  pose = Pose {
    at: somewhere(edit rng, 280),
    angle: degrees(180 * rng.below(2) + rng.between(-25, 25)),
  }

  her = Angler { pose, rod: [rng.between(250, 300), rng.between(240, 300), rng.between(230, 310)] }
  var layout = Layout { her, pieces: [], watchers: [] }
  for i, kind in kinds {
    layout = try with_piece_and_watchers(edit rng, layout, kind, 180 * i)
  }

  for _ in 0..swimmers { layout = try with_swimmer(edit rng, layout) }
  for _ in 0..4 {
    coral = Piece {
      kind: :coral,
      pose: Pose { at: somewhere(edit rng, 30), angle: rng.below(360) },
    }

    if with_added(layout, coral, []) is some(grown) { layout = grown }
  }

  layout
}

// Adds a piece on roughly this side of her, and the watchers that it hides her from.
fn with_piece_and_watchers(edit rng: Rng, layout: Layout, kind: Kind, side: Int) -> Layout? {
  (her, outline) = (Vec.at(layout.her.pose.at), layout.her.shape().edges)
  for _ in 0..80 {
    bearing = side + rng.between(-80, 80)
    outward = Vec.toward(F64(bearing).to_radians())
    at = her + outward * F64(rng.between(110, 300))
    piece = Piece { kind, pose: Pose { at: at.nearest_point(), angle: degrees(bearing - 90) } }

    post = at + outward * F64(rng.between(160, 450))
    aside = Vec(-outward.y, outward.x) * F64(rng.between(55, 110))
    posts: List<Vec> = if long_kinds.has(kind) { [post + aside, post - aside] } else { [post] }
    eyes = posts.map(Vec.nearest_point)
    if not eyes.all(eye => is_good_post(eye, layout)) { continue }
    walls = piece.shape().edges
    if not eyes.all(eye => is_well_hidden(eye, outline, walls)) { continue }
    if with_added(layout, piece, eyes) is some(grown) { return grown }
  }

  none
}

// Gives a still watcher a route near its post.
fn with_swimmer(edit rng: Rng, layout: Layout) -> Layout? {
  claim if result is some(grown) {
    grown.watchers.count(Watcher.swims) == layout.watchers.count(Watcher.swims) + 1
  }

  (stage, her) = (layout.stage(), layout.her.shape())
  solids = layout.shapes() + [her]
  for tries in 0..route_tries {
    i = rng.below(layout.watchers.size)
    if layout.watchers[i].swims() { continue }
    Segment { from, to } = route_near(edit rng, layout.watchers[i].post(), layout.her, tries)
    if not is_in_sea(from, watcher_margin) or not is_in_sea(to, watcher_margin) { continue }

    swimmer = Watcher(from.x, from.y, to: to)
    others = layout.watchers[..i] + layout.watchers[i + 1..]
    is_good_route = others.all(other => are_apart(swimmer, other))
      and sees_lure_well(swimmer, stage)
      and ([to] + samples(swimmer)).all(eye => is_well_hidden(eye, her.edges, stage.walls))
      and solids.all(shape => is_well_clear(swimmer, shape))
    if not is_good_route { continue }

    var grown = copy layout
    grown.watchers[i] = swimmer
    return grown
  }

  none
}

// Every depth's scene depends on the order in which this draws its numbers.
fn route_near(edit rng: Rng, post: Point, her: Angler, tries: Int) -> Segment {
  longest = first_longest + (last_longest - first_longest) * tries / route_tries
  slant = first_slant + (last_slant - first_slant) * tries / route_tries
  across = rng.between(-route_stray, route_stray)
  down = rng.between(-route_stray, route_stray)
  middle = Vec.at(post) + Vec(F64(across), F64(down))
  square_to_view = (middle - Vec.at(her.pose.at)).degrees() + 90
  heading = square_to_view + rng.between(-slant, slant)
  half = Vec.toward(F64(heading).to_radians()) * F64(rng.between(shortest, longest)) / 2.0
  Segment { from: (middle - half).nearest_point(), to: (middle + half).nearest_point() }
}

// Enough of a watcher's spots to make a guess by, with both of its ends.
fn samples(watcher: Watcher) -> List<Point> {
  gaps = watcher.steps().ceil_div(30)
  if gaps == 0 { return [watcher.post()] }
  List.filled_by(gaps + 1, i => watcher.spot_after(watcher.steps() * i / gaps))
}

fn are_apart(swimmer: Watcher, other: Watcher) -> Bool {
  samples(other).all(eye => Vec.at(eye).distance_to_edge(swimmer.route()) > route_spacing)
}

fn is_well_clear(watcher: Watcher, shape: Shape) -> Bool {
  watcher.distance(shape) >= shy_radius + 15.0
}

fn sees_lure_well(watcher: Watcher, stage: Stage) -> Bool {
  samples(watcher).all(eye => around(stage.lure).all(near => sight.can_see(eye, near, stage.walls)))
}

fn is_good_post(eye: Point, layout: Layout) -> Bool {
  is_in_sea(eye, watcher_margin)
    and layout.watchers.all(other => Vec.at(other.post()).distance(Vec.at(eye)) > watcher_spacing)
}

// A quick guess that she's hidden from anywhere near this eye, so that the answer needn't be
// matched to the pixel. It only looks at her corners, and `is_fair` has the last word.
fn is_well_hidden(eye: Point, outline: [Segment], walls: [Segment]) -> Bool {
  around(eye).all(near => not outline.any(edge => sight.can_see(near, edge.from, walls)))
}

fn around(point: Point) -> List<Point> {
  [(-12, 0), (12, 0), (0, -12), (0, 12)].map(((dx, dy)) => Point(point.x + dx, point.y + dy))
}

// This is none if there's no room for them, or if anyone would be close to losing sight of the
// lure.
fn with_added(layout: Layout, piece: Piece, eyes: [Point]) -> Layout? {
  var grown = copy layout
  grown.pieces.push(piece)
  grown.watchers.extend(eyes.map(eye => Watcher(eye.x, eye.y)))
  (stage, shape) = (grown.stage(), piece.shape())
  for watcher in grown.watchers {
    if not sees_lure_well(watcher, stage) or not is_well_clear(watcher, shape) { return none }
  }

  if grown.is_legal() { grown } else { none }
}

// Everything is moved as a player could move it, so the layout stays legal.
fn scattered(edit rng: Rng, solved: Layout) -> Layout {
  claim result.watchers == solved.watchers

  var layout = solved
  for i in 0..solved.pieces.size {
    layout = moved(layout, :piece(i), :pull(somewhere(edit rng, 110)))
    layout = moved(layout, :piece(i), :turn(rng.below(360)))
  }

  layout = moved(layout, :her, :pull(somewhere(edit rng, 220)))
  moved(layout, :her, :turn(180 * rng.below(2)), resting_rod: angler.drooping_rod)
}

fn somewhere(edit rng: Rng, margin: Int) -> Point {
  x = rng.between(margin, sea_width - margin)
  Point(x, rng.between(margin, sea_height - margin))
}
