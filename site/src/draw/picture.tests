import test_tabs { BrowserTab, TestColor, css, wait }
import ../game/atlas {
  first_light, front_and_back, keyhole, round_the_corner, start_of, wreck_of_the_marigold,
}
import ../game/play { Play }
import ../game/swim
import ../game/targets
import ../rules/geometry { Point, Segment }
import ../rules/plain { distance_to_any, distance_to_line, is_hidden, is_inside }
import ../rules/scenery { Kind }
import ../player { open_calm_scene }
import ../rules/survey { verdicts_of }
import ../rules/verdict { Verdict }
import ./pixels { Frame, around, grid, is_on_canvas, posts }

with test_tabs

// Through Pip's eyes the water is teal or black, and everything solid has far more red in it.
type Paint = solid | water

fn paint_at(frame: Frame, at: Vec) -> Paint {
  pixel = frame.color(at)
  if pixel.r > 15 and 100 * pixel.r > 66 * pixel.g { :solid } else { :water }
}

fn through_the_eyes_of(tab: BrowserTab, watcher: Int) -> Frame {
  tab.click(css(".roster button", showing: cast.fish(watcher).label))
  Frame(tab)
}

// Whether the rod, the lure, a fish, or the viewer's sight line and its glow may be drawn here.
fn is_drawn_over(layout: Layout, verdict: Verdict, eye: Point, at: Vec) -> Bool {
  rod = layout.her.rod_points().map(Vec.at)
  if verdict is :alarmed(glimpse) {
    exposed = Vec.along(glimpse.point.edge, glimpse.point.at.to_float())
    if at.distance(exposed) < 30.0 or distance_to_line(at, Vec.at(eye), exposed) < 4.0 {
      return true
    }
  }

  at.distance(rod[3]) < 60.0
    or [1, 2, 3].any(i => distance_to_line(at, rod[i - 1], rod[i]) < 7.0)
    or posts(layout).any(post => at.distance(Vec.at(post)) < 60.0)
}

// What Pip should see here, or none if it's too near a border to say. The scenery always shows, but
// any of her that's behind it is blacked out.
fn expected_paint(pip: Point, body: [Segment], pieces: [List<Segment>], at: Vec) -> Paint? {
  walls = pieces.flat_map(edges => edges)
  if distance_to_any(at, walls + body) < 2.6 { return none }
  if pieces.any(edges => is_inside(at, edges)) { return :solid }
  if not is_inside(at, body) { return :water }
  match around(at, 3.0).count(near => is_hidden(pip, near, walls)) {
    0 => :solid
    4 => :water
    else => none
  }
}

// Reads the pixels all round every corner, and round the middle of every edge.
fn check_outlines(frame: Frame, layout: Layout) {
  (body, pieces) = (layout.her.shape().edges, layout.pieces.map(piece => piece.shape().edges))
  (pip, verdict) = (layout.watchers[0].post(), verdicts_of(layout)[0])
  for outline in pieces + [body] {
    var found = Set<Paint>()
    for edge in outline {
      for at in around(Vec.at(edge.from), 4.0) + around(Vec.along(edge, 0.5), 4.0) {
        if not is_on_canvas(at) or is_drawn_over(layout, verdict, pip, at) { continue }
        expected = expected_paint(pip, body, pieces, at) else continue
        expect paint_at(frame, at) == expected
        found.add(expected)
      }
    }

    expect found.size == 2
  }
}

// Between them, these scenes have every kind of piece.
const showcase = [front_and_back, keyhole, wreck_of_the_marigold]

expect Kind.all.all(
  kind => showcase.any(number => start_of(number).pieces.any(it => it.kind == kind))
)

test "she and each kind of piece fill the outlines that are judged, and go no further" {
  set_time_limit(3m)
  number = showcase[each(0..showcase.size)]
  check_outlines(through_the_eyes_of(open_calm_scene(number), 0), start_of(number))
}

test "her face and her paint turn with her outline" {
  set_time_limit(3m)
  tab = open_calm_scene(first_light)
  var play = Play(first_light)

  // She's at (330, 400), and her front handle at (443, 400).
  (x, y) = each((380, 490), (240, 340))
  player.click_at(tab, (330, 400))
  player.drag(tab, (443, 400), (x, y))
  tab.press("escape")
  play.grab(:her, :turning, Vec(443.0, 400.0))
  play.drag_to(Vec(F64(x), F64(y)))

  // Her eye is pale, and the back of her mouth is dark.
  (her, from_above) = (play.layout.her, Frame(tab))
  expect from_above.brightness(Vec.at(her.place(Vec(25.0, -19.0)))) > 600
  expect from_above.brightness(Vec.at(her.place(Vec(22.0, 17.0)))) < 130
  check_outlines(through_the_eyes_of(tab, 0), play.layout)
}

test "each watcher's view is black just where something is in its way" {
  set_time_limit(3m)
  (tab, layout) = (open_calm_scene(keyhole), start_of(keyhole))
  outlines = layout.pieces.map(piece => piece.shape().edges) + [layout.her.shape().edges]
  (solid, lure) = (outlines.flat_map(edges => edges), Vec.at(layout.her.lure()))
  for i, verdict in verdicts_of(layout) {
    (frame, eye) = (through_the_eyes_of(tab, i), layout.watchers[i].post())
    expect (frame.brightness(lure + Vec(3.0, 0.0)) < 300) == is_hidden(eye, lure, solid)
    for at in grid(75) {
      if is_drawn_over(layout, verdict, eye, at) or distance_to_any(at, solid) < 6.0 { continue }
      if outlines.any(edges => is_inside(at, edges)) { continue }
      hidden = around(at, 5.0).count(near => is_hidden(eye, near, solid))
      if hidden is 0 | 4 { expect (frame.water_brightness(at) < 30) == (hidden == 4) }
    }
  }
}

// At the start of this scene each watcher has only a faint line toward the lure, so all else that's
// bright near it is its own.
test "a watcher can be clicked wherever it's painted" {
  set_time_limit(3m)
  (frame, layout) = (Frame(open_calm_scene(round_the_corner)), start_of(round_the_corner))
  for eye in posts(layout) {
    near = [36.0, 44.0, 52.0, 60.0].flat_map(radius => around(Vec.at(eye), radius, count: 48))
    beside_line =
      near.filter(at => distance_to_line(at, Vec.at(eye), Vec.at(layout.her.lure())) > 2.0)
    painted = beside_line.filter(at => frame.brightness(at) > 330)
    expect painted.size > 5
    for at in painted {
      expect targets.target_at(layout, swim.setting_out(layout.watchers), none, at, 0.0)
        is some(:watcher(_))
    }
  }
}

// How much of the way to the lure a fish has come. Its nose, which is 12 ahead of its eye, is the
// first bright thing on its line once that's clear of the lure's glare.
fn share_swum(frame: Frame, post: Vec, lure: Vec) -> F64? {
  for left in 60..post.distance(lure).to_int_clamped() by 4 {
    if frame.brightness(lure + (post - lure).with_length(F64(left))) > 500 {
      return 1.0 - F64(left + 12) / post.distance(lure)
    }
  }

  none
}

test "after a win all the watchers drift in together, each down its own sight line" {
  set_time_limit(3m)
  (tab, start) = (open_calm_scene(round_the_corner), start_of(round_the_corner))
  lure = Vec(400.0, 220.0)
  player.drag(tab, (start.her.lure().x, start.her.lure().y), (400, 220))
  for (pause, least, most) in [(750ms, 0.1, 0.4), (450ms, 0.55, 0.9)] {
    wait(pause)
    frame = Frame(tab)
    pip = share_swum(frame, Vec.at(start.watchers[0].post()), lure) else panic("Pip has gone")
    expect least < pip < most
    for post in posts(start) {
      expect share_swum(frame, Vec.at(post), lure) is some(share) and (share - pip).abs() < 0.03
    }
  }
}
