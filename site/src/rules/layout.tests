import random { Rng }
import ./plain { crosses, distance_to_any, is_inside }
import ./scenery { Kind }
import ./shape { Pose }
import ./survey { good_slab, passing, verdicts_of }
import ./vec { Vec }

fn with_pieces(pieces: List<Piece>) -> Layout {
  Layout {
    her: Angler { pose: Pose(300, 400, 0), rod: [270, 270, 270] },
    pieces,
    watchers: [Watcher(1000, 400)],
  }
}

test "a slab hides her when it's turned across the view, and not when it's end-on" {
  expect with_pieces([Piece(:slab, 480, 400, 90)]).survey().is_won
  expect verdicts_of(with_pieces([Piece(:slab, 480, 400, 0)])) is [:alarmed(_)]
}

test "a piece can't lie on her, on her rod, beside a watcher or outside the sea" {
  expect with_pieces([Piece(:pebble, 850, 400, 0)]).is_legal()
  (x, y) = each((300, 400), (335, 280), (860, 400), (10, 100))
  expect not with_pieces([Piece(:pebble, x, y, 0)]).is_legal()
}

test "pieces can't overlap, though fixed ones may grow together and out of the sea" {
  expect not with_pieces([Piece(:pebble, 600, 100, 0), Piece(:reef, 600, 100, 0)]).is_legal()
  expect with_pieces([Piece(:coral, 600, 0, 0), Piece(:reef, 600, 0, 0)]).is_legal()
}

test "a joint can't lie on her outline, whichever way she faces" {
  her = Angler { pose: Pose(600, 400, each(0, 92, 180, 270)), rod: [230, 50, 270] }
  expect her.joint(1) == her.place(angler.rod_root)
  expect not Layout { her, pieces: [], watchers: [] }.is_legal()
}

test "a piece keeps a ring's distance from the middle of a route, as well as its ends" {
  expect passing([good_slab, Piece(:pebble, 850, 370, 0)]).is_legal()
  expect not passing([good_slab, Piece(:pebble, 880, 370, 0)]).is_legal()
}

test "coral may lie beside a route, but not on it" {
  expect passing([Piece(:coral, 935, 370, 0)]).is_legal()
  expect not passing([Piece(:coral, 936, 370, 0)]).is_legal()
  expect not passing([Piece(:reef, 1000, 370, 90)]).is_legal()
}

// How far apart two sets of lines are, which is 0 if any cross.
fn gap_between(a: [Segment], b: [Segment]) -> F64 {
  if a.any(one => b.any(other => crosses(Vec.at(one.from), Vec.at(one.to), other, 0.0))) {
    return 0.0
  }

  gaps = ends(a).map(end => distance_to_any(end, b)) + ends(b).map(end => distance_to_any(end, a))
  gaps.min() else F64.infinity()
}

fn ends(lines: [Segment]) -> List<Vec> {
  lines.flat_map(line => [Vec.at(line.from), Vec.at(line.to)])
}

fn are_apart(a: [Segment], b: [Segment]) -> Bool {
  gap_between(a, b) > 1e-9
    and not is_inside(Vec.at(a[0].from), b)
    and not is_inside(Vec.at(b[0].from), a)
}

fn is_legal_by_the_model(layout: Layout) -> Bool {
  (body, rod) = (layout.her.shape().edges, layout.her.rod_points())
  solids = layout.pieces.map(piece => (piece.shape().edges, piece.kind.is_fixed)) + [(body, false)]
  for i, (outline, is_fixed) in solids {
    for fish in layout.watchers {
      end = fish.to else {
        if not is_fixed and distance_to_any(Vec.at(fish.post()), outline) < 110.0 { return false }
        continue
      }

      route = [Segment { from: fish.post(), to: end }]
      if not are_apart(route, outline) { return false }
      if not is_fixed and gap_between(route, outline) < 110.0 { return false }
    }

    if is_fixed { continue }
    if not ends(outline).all(end => 0.0 <= end.x <= 1200.0 and 0.0 <= end.y <= 720.0) {
      return false
    }

    for j, (other, _) in solids {
      if i != j and not are_apart(outline, other) { return false }
    }
  }

  walls = layout.pieces.flat_map(piece => piece.shape().edges)
  for i in 1..=3 {
    if not (12 <= rod[i].x <= 1188 and 12 <= rod[i].y <= 708) { return false }
    joint = Vec.at(rod[i])
    if is_inside(joint, body) or distance_to_any(joint, body) < 1e-9 { return false }
    if gap_between([Segment { from: rod[i - 1], to: rod[i] }], walls) < 1e-9 { return false }
  }

  true
}

fn any_pose(edit rng: Rng) -> Pose {
  Pose(rng.between(65, 1135), rng.between(65, 655), rng.below(360))
}

fn any_layout(edit rng: Rng, has_swimmer: Bool) -> Layout {
  her = Angler { pose: any_pose(edit rng), rod: [rng.below(360), rng.below(360), rng.below(360)] }
  pieces = rng.sample(Kind.all, 3).map(kind => Piece { kind, pose: any_pose(edit rng) })
  posts = List.filled_by(2, _ => any_pose(edit rng))
  if not has_swimmer {
    return Layout { her, pieces, watchers: posts.map(post => Watcher(post.at.x, post.at.y)) }
  }

  // A route takes up more room, so this leaves out a piece and the other watcher.
  end = posts[0].place(Vec(F64(rng.between(101, 399)), 0.0))
  Layout { her, pieces: pieces[..2], watchers: [Watcher(posts[0].at.x, posts[0].at.y, to: end)] }
}

test "what's legal matches a plain model" (seed: Int) {
  var rng = random.new(seed)
  for _ in 0..20 {
    for has_swimmer in [false, true] {
      layout = any_layout(edit rng, has_swimmer)
      expect layout.is_legal() == is_legal_by_the_model(layout)
    }
  }
}

test "those layouts are often legal, and often not" {
  var rng = random.new(1)
  has_swimmer = each(false, true)
  layouts = List.filled_by(1000, _ => any_layout(edit rng, has_swimmer))
  expect 100 < layouts.count(Layout.is_legal) < 900
}
