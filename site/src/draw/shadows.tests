import test_tabs
import ../game/atlas {
  blink, broadside, dropped_anchor, first_light, front_and_back, keyhole, mind_the_gap,
  round_the_corner, start_of,
}
import ../game/numbering { charted }
import ../rules/geometry { Point }
import ../player { begin_drag, open_calm_scene, resize, slab }
import ../rules/moves { moved }
import ../rules/plain { distance_to_any, distance_to_line, is_clear, is_hidden, is_inside }
import ../rules/survey { verdicts_of }
import ./pixels { Frame, around, grid, is_gold, is_red, posts }

with test_tabs

fn exposed_point(glimpse: Glimpse) -> Vec {
  (edge, at) = (glimpse.point.edge, glimpse.point.at)
  (Vec.at(edge.from) * F64(at.bottom - at.top) + Vec.at(edge.to) * F64(at.top)) / F64(at.bottom)
}

fn check_sight_lines(frame: Frame, layout: Layout) {
  lure = Vec.at(layout.her.lure())
  expect frame.has_lure_at(lure)
  for i, verdict in verdicts_of(layout) {
    (eye, marked) = (Vec.at(layout.watchers[i].post()), Vec.at(layout.survey().reports[i].spot))
    thought = frame.color(eye + Vec(24.0, -44.0))
    expect is_red(thought) == (verdict is :alarmed(_)) and is_gold(thought) == (verdict is :fooled)

    // The line to the lure is dashed, so this looks along the length of one dash and its gap.
    dashes = [30.0, 34.0, 38.0].map(far => eye + (lure - eye).with_length(far))
    expect dashes.any(at => frame.shows(at, is_gold)) == (verdict is :fooled)

    :alarmed(glimpse) = verdict else continue
    exposed = exposed_point(glimpse)
    for share in [0.2, 0.5, 0.8, 0.9, 0.95] {
      expect frame.shows(marked.mix(exposed, share), is_red)
    }

    for on_ring in around(exposed, 7.0) { expect frame.shows(on_ring, is_red) }
  }
}

test "in every scene, each alarmed watcher has a red line to the point that it sees" {
  set_time_limit(3m)
  number = charted[each(0..charted.size)]
  check_sight_lines(Frame(open_calm_scene(number)), start_of(number))
}

test "the sight lines are in their places on screens of other sizes and densities" {
  set_time_limit(2m)
  (size, ratio) = each(((1024, 768), 2.0), ((1536, 864), 1.25), ((1180, 820), 3.0))
  tab = open_calm_scene(front_and_back)
  resize(tab, size, pixel_ratio: ratio)
  check_sight_lines(Frame(tab), start_of(front_and_back))
}

test "when only the tip of an edge shows, the red line goes there and not through the rock" {
  tab = open_calm_scene(first_light)
  begin_drag(tab, slab, (540, 442))
  layout = moved(start_of(first_light), :piece(0), :pull(Point(540, 442)))
  [:alarmed(glimpse)] = verdicts_of(layout) else panic("Pip isn't alarmed")
  (pip, rock) = (layout.watchers[0].post(), layout.pieces[0].shape().edges)
  expect is_hidden(pip, Vec.along(glimpse.point.edge, 0.5), rock)
  expect is_clear(pip, exposed_point(glimpse), rock)
  frame = Frame(tab)
  check_sight_lines(frame, layout)
  expect not frame.shows(Vec.along(glimpse.point.edge, 0.85), is_red)
}

test "through a watcher's eyes, its own red line shows and the other's doesn't" {
  (tab, layout) = (open_calm_scene(broadside), start_of(broadside))
  for viewer in 0..2 {
    tab.press("w")
    frame = Frame(tab)
    for i, verdict in verdicts_of(layout) {
      :alarmed(glimpse) = verdict else panic("both should be alarmed")
      on_line = Vec.at(layout.watchers[i].post()).mix(exposed_point(glimpse), 0.3)
      expect frame.shows(on_line, is_red) == (i == viewer)
    }
  }
}

test "each fooled watcher has a golden line to the lure, and nobody else has" {
  (tab, start) = (open_calm_scene(round_the_corner), start_of(round_the_corner))
  begin_drag(tab, (start.her.lure().x, start.her.lure().y), (400, 260))
  layout = moved(start, :joint(2), :pull(Point(400, 260)))
  expect verdicts_of(layout) is [:fooled, :fooled, :unaware]
  check_sight_lines(Frame(tab), layout)
}

// How much a line brightens the water at this point, going by the water on either side of it.
fn line_strength(frame: Frame, at: Vec, direction: Vec) -> Int {
  aside = Vec(-direction.y, direction.x).with_length(4.0)
  frame.brightness(at) - max(frame.brightness(at - aside), frame.brightness(at + aside))
}

// The line runs as far as the first wall, by the plain model, and doesn't come out beyond the
// piece.
fn check_faint_line(frame: Frame, layout: Layout, eye: Point) {
  (from, lure, walls) = (Vec.at(eye), Vec.at(layout.her.lure()), layout.stage().walls)
  way = (lure - from).with_length(1.0)
  var reach = 0.0
  while is_clear(eye, from + way * (reach + 1.0), walls) { reach += 1.0 }
  for far in [40.0, reach / 2.0, reach - 10.0] {
    expect 40 < line_strength(frame, from + way * far, way) < 300
  }

  expect frame.brightness(from + way * reach) > 550
  for far in [reach + 15.0, from.distance(lure) - 40.0] {
    expect line_strength(frame, from + way * far, way) < 40
  }
}

test "a watcher that can't see the light has a faint line toward it, as far as what's in the way" {
  (frame, layout) = (Frame(open_calm_scene(round_the_corner)), start_of(round_the_corner))
  for eye in posts(layout) { check_faint_line(frame, layout, eye) }
}

test "her outline is red wherever someone can see it, and nowhere else" {
  set_time_limit(2m)
  number = each(broadside, dropped_anchor, keyhole)
  (frame, layout) = (Frame(open_calm_scene(number)), start_of(number))
  outline = layout.her.shape().edges
  solid = layout.pieces.flat_map(piece => piece.shape().edges) + outline
  rings = verdicts_of(layout).filter_map(verdict => {
    if verdict is :alarmed(glimpse) { some(exposed_point(glimpse)) } else { none }
  })

  var red = 0, plain = 0
  for edge in outline {
    middle = Vec.along(edge, 0.5)
    seen = [0.2, 0.5, 0.8].count(
      share => posts(layout).any(eye => is_clear(eye, Vec.along(edge, share), solid))
    )
    if 0 < seen < 3 or rings.any(ring => ring.distance(middle) < 10.0) { continue }
    expect frame.shows(middle, is_red) == (seen == 3)
    if seen == 3 { red += 1 } else { plain += 1 }
  }

  expect red > 0 and plain > 0
}

// Which watchers a point is hidden from. It's none beside the border of any piece's wedge, which is
// drawn as a line.
fn hidden_from(layout: Layout, at: Vec) -> List<Bool>? {
  outlines = layout.pieces.map(piece => piece.shape().edges)
  for eye in posts(layout) {
    for outline in outlines {
      if 0 < around(at, 4.0).count(near => is_hidden(eye, near, outline)) < 4 { return none }
    }
  }

  posts(layout).map(eye => outlines.any(outline => is_hidden(eye, at, outline)))
}

// Those of the points where nothing is drawn over the wedges, not even a glow.
fn in_open_water(layout: Layout, points: [Vec]) -> List<Vec> {
  (her, lure) = (Vec.at(layout.her.pose.at), Vec.at(layout.her.lure()))
  outlines = layout.pieces.map(piece => piece.shape().edges)
  points.filter(at => {
    at.distance(lure) > 150.0
      and posts(layout).all(eye => distance_to_line(at, Vec.at(eye), her) > 90.0)
      and outlines.all(outline => not is_inside(at, outline) and distance_to_any(at, outline) > 3.0)
  })
}

test "the darkest water is hidden from everyone, and no other water is" {
  set_time_limit(2m)
  number = each(round_the_corner, keyhole)
  (frame, layout) = (Frame(open_calm_scene(number)), start_of(number))
  var from_all = List<Int>(), from_some = List<Int>(), from_none = List<Int>()
  for at in in_open_water(layout, grid(40)) {
    hidden = hidden_from(layout, at) else continue
    edit readings = if not hidden.has(false) {
      from_all
    } else if hidden.has(true) {
      from_some
    } else {
      from_none
    }

    readings.push(frame.water_brightness(at))
  }

  expect from_all.size > 0 and from_some.size > 10
  expect from_all.all(darkest => (from_some + from_none).all(other => darkest < other))
}

// In these scenes some water is hidden from both ends of the route, and glimpsed in between.
test "the darkest water is hidden from every spot of a route, and no other water is" {
  set_time_limit(3m)
  number = each(blink, mind_the_gap)
  (frame, layout) = (Frame(open_calm_scene(number)), start_of(number))
  (walls, swimmer) = (layout.stage().walls, layout.watchers[0])
  var from_all = List<Int>(), from_ends = List<Int>()
  for at in grid(30) {
    if at.distance(Vec.at(layout.her.lure())) < 150.0 { continue }
    if layout.shapes().any(shape => shape.distance(at.nearest_point()) < 6.0) { continue }
    if layout.her.shape().distance(at.nearest_point()) < 30.0 { continue }
    near = around(at, 5.0)
    if not near.all(point => swimmer.ends().all(eye => is_hidden(eye, point, walls))) { continue }
    match near.count(point => swimmer.spots().all(spot => is_hidden(spot, point, walls))) {
      4 => from_all.push(frame.water_brightness(at))
      0 => from_ends.push(frame.water_brightness(at))
      else => {}
    }
  }

  expect from_all.size > 5 and (number == blink or from_ends.size > 5)
  expect from_all.all(darkest => darkest < 75) and from_ends.all(other => other > 85)
}

test "a swimmer that loses sight of the light has a faint line from a spot that does" {
  (frame, layout) = (Frame(open_calm_scene(blink)), start_of(blink))
  eye = layout.survey().reports[0].spot
  expect is_hidden(eye, Vec.at(layout.her.lure()), layout.stage().walls)
  check_faint_line(frame, layout, eye)
}

test "each watcher's own wedges darken the water" {
  set_time_limit(2m)
  (frame, layout) = (Frame(open_calm_scene(round_the_corner)), start_of(round_the_corner))
  var drops = layout.watchers.map(_ => List<Int>())
  for at in in_open_water(layout, grid(6)) {
    below = at + Vec(0.0, 14.0)
    here = hidden_from(layout, at) else continue
    there = hidden_from(layout, below) else continue
    [watcher] = List.filled_by(here.size, i => i).filter(i => here[i] != there[i]) else continue
    (inside, outside) = if here[watcher] { (at, below) } else { (below, at) }
    drops[watcher].push(frame.brightness(outside) - frame.brightness(inside))
  }

  // The sand's ripples are as strong as one wedge, so this goes by the middle reading.
  for readings in drops {
    expect readings.size > 10 and readings.sorted()[readings.size / 2] > 10
  }
}
