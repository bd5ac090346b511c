// What the page tests share. Their positions are all in the sea's own units.
import json
import test_tabs { BoundingBox, BrowserTab, css, open_blank_tab, wait }
import ./game/numbering { SceneNumber }
import ./game/play { Play }
import ./game/unfinished { Unfinished }
import ./rules/geometry { Point }
import ./rules/layout { Layout }
import ./rules/vec { Vec }

// Every page test opens its tab here. `saves` go in the browser's storage first, each with its key.
// In a calm tab the player has asked for less motion, so nothing swims, drifts or pulses.
pub fn open_game(
  saves: List<(Text, Text)> = [],
  is_calm: Bool = false,
  has_touch_screen: Bool = false,
) -> BrowserTab {
  tab = open_blank_tab()
  if has_touch_screen { tab.add_touch_screen() }
  if is_calm { tab.set_reduced_motion(true) }
  tab.set_frame_rate(5)
  for (key, text) in saves { tab.store(:local, key, text) }
  tab.visit("/")
  wait(250ms)
  tab
}

pub fn open_calm_scene(number: SceneNumber, has_touch_screen: Bool = false) -> BrowserTab {
  open_game(saves: [progress_at(number)], is_calm: true, has_touch_screen: has_touch_screen)
}

fn progress_at(number: SceneNumber) -> (Text, Text) { ("progress", "\{\"current\": {number}}") }

// How the scene would lie after a reload.
pub fn saved_layout(tab: BrowserTab, number: SceneNumber) -> Layout {
  json.decode<Unfinished>(tab.stored(:local, "unfinished") else "\{}").resume(number).layout
}

// Where a place in the sea is on a canvas of this size. A tall one shows the sea on its side.
pub fn on_canvas(canvas: BoundingBox, at: Vec) -> (F64, F64) {
  if canvas.height > canvas.width {
    ((720.0 - at.y) * canvas.width / 720.0, at.x * canvas.height / 1200.0)
  } else {
    (at.x * canvas.width / 1200.0, at.y * canvas.height / 720.0)
  }
}

pub fn to_pixels(tab: BrowserTab, x: Int, y: Int) -> (F64, F64) {
  on_canvas(tab.bounding_box(css("canvas")), Vec(F64(x), F64(y)))
}

pub fn roster(tab: BrowserTab) -> List<Text> { tab.texts(css(".tally, .roster li")) }

pub fn point(tab: BrowserTab, x: Int, y: Int) {
  (left, top) = to_pixels(tab, x, y)
  tab.point_at(css("canvas"), left, top)
}

// Leaves the pointer down.
pub fn begin_drag(tab: BrowserTab, from: (Int, Int), to: (Int, Int)) {
  point(tab, from.0, from.1)
  tab.pointer_down()
  point(tab, to.0, to.1)
}

pub fn drag(tab: BrowserTab, from: (Int, Int), to: (Int, Int)) {
  begin_drag(tab, from, to)
  tab.pointer_up()
}

pub fn click_at(tab: BrowserTab, at: (Int, Int)) { drag(tab, at, at) }

// The finger lands on whatever is at that place, even if it lies over the sea.
pub fn tap_at(tab: BrowserTab, at: (Int, Int)) {
  (sea, (left, top)) = (tab.bounding_box(css("canvas")), to_pixels(tab, at.0, at.1))
  tab.finger_down(css("body"), sea.x + left, sea.y + top)
  tab.finger_up()
}

// The sea is fitted to the window on the next frame.
pub fn resize(tab: BrowserTab, size: (Int, Int), pixel_ratio: F64 = 1.0) {
  tab.resize(size.0, size.1, pixel_ratio: pixel_ratio)
  wait(250ms)
}

// Opens a scene with all but its first piece on their hints, and drags that one home.
pub fn win(number: SceneNumber, from: Point) -> BrowserTab {
  var attempt = Play(number), saved = Unfinished()
  var layout = attempt.scene.solved()
  to = layout.pieces[0].pose.at
  layout.pieces[0].pose.at = from
  attempt.restore(layout)
  expect attempt.layout == layout
  saved.record(attempt)

  tab = open_game(saves: [progress_at(number), ("unfinished", json.encode(saved))], is_calm: true)
  grip = layout.pieces[0].pose.place(Vec(0.0, 15.0))
  drag(tab, (grip.x, grip.y), (grip.x + to.x - from.x, grip.y + to.y - from.y))
  wait(5s)
  tab
}

// Places in the first scene: where the slab starts, where it hides just her, and where it hides
// all.
pub const slab = (660, 580)
pub const before_her = (540, 400)
pub const before_pip = (800, 370)

pub const alarmed: List<Text> = ["0 of 1 fooled", "Pip sees her teeth!"]
pub const unaware: List<Text> = ["0 of 1 fooled", "Pip can't see the light"]
pub const fooled: List<Text> = ["1 of 1 fooled", "Pip sees only the light"]
