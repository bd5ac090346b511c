// Snapping onto a hint, played on the page. Where things lie is read from what the page has saved.
import test_tabs { BrowserTab, css, wait }
import ./draw/pixels { Frame, is_red }
import ./game/atlas { dropped_anchor, first_light, lean_times }
import ./game/numbering { SceneNumber, scene_numbered }
import ./game/targets
import ./player {
  begin_drag, click_at, drag, open_calm_scene, resize, roster, saved_layout, to_pixels,
}
import ./rules/geometry { Point, Segment }
import ./rules/layout { Layout }
import ./rules/moves { Thing, pose_of }
import ./rules/shape { Degrees, Pose }
import ./rules/vec { Vec }

with test_tabs

fn open_with_hints(number: SceneNumber, hints: Int) -> BrowserTab {
  tab = open_calm_scene(number)
  for shown in 0..hints {
    tab.click(if shown == 0 { "Hint" } else { "Next hint" })
  }

  tab
}

fn anchor(tab: BrowserTab) -> Pose { saved_layout(tab, dropped_anchor).pieces[0].pose }

// Swings the chosen thing's front handle round to this angle.
fn turn_to(tab: BrowserTab, number: SceneNumber, thing: Thing, angle: Degrees) {
  layout = saved_layout(tab, number)
  handle = targets.handles(layout, thing)[0].nearest_point()
  end = Pose { ..pose_of(layout, thing), angle }.place(Vec(130.0, 0.0))
  drag(tab, (handle.x, handle.y), (end.x, end.y))
}

test "the anchor snaps from 15 units off, in one step to undo, and is saved as it snapped" {
  set_time_limit(2m)
  tab = open_with_hints(dropped_anchor, 2)
  drag(tab, (600, 610), (920, 541))
  expect anchor(tab) == Pose(911, 529, 324)
  tab.click("Undo")
  expect anchor(tab) == Pose(600, 610, 330) and tab.is_disabled("Undo")
  tab.click("Redo")
  expect anchor(tab) == Pose(911, 529, 324)

  // A nudge saves the layout afresh, which shows where the reloaded page had the anchor.
  tab.reload()
  wait(250ms)
  click_at(tab, (911, 529))
  tab.press("shift+down")
  expect anchor(tab) == Pose(911, 530, 324)
}

test "the anchor stays where it's let go from 15.8 units off" {
  tab = open_with_hints(dropped_anchor, 2)
  drag(tab, (600, 610), (920, 542))
  expect anchor(tab) == Pose(920, 542, 330)
}

test "nothing snaps onto an outline that isn't showing, when it's shown, or on a click" {
  tab = open_with_hints(dropped_anchor, 1)
  drag(tab, (600, 610), (920, 541))
  expect anchor(tab) == Pose(920, 541, 330)
  tab.click("Next hint")
  expect anchor(tab) == Pose(920, 541, 330)
  click_at(tab, (920, 541))
  expect anchor(tab) == Pose(920, 541, 330)
}

test "nothing snaps once the hints are put away" {
  tab = open_with_hints(dropped_anchor, 3)
  tab.click("Hide hints")
  drag(tab, (600, 610), (920, 541))
  expect anchor(tab) == Pose(920, 541, 330)
}

test "keys and the wheel move a snapped thing off its outline, and it stays off" {
  tab = open_with_hints(dropped_anchor, 2)
  drag(tab, (600, 610), (920, 541))
  tab.press("shift+right")
  expect anchor(tab) == Pose(912, 529, 324)
  tab.scroll_by(css("canvas"), 0.0, 100.0)
  expect anchor(tab) == Pose(912, 529, 329)
}

test "a finger snaps a thing too, unless its drag is interrupted" {
  set_time_limit(2m)
  tab = open_with_hints(dropped_anchor, 2)
  resize(tab, (390, 800))
  (from, to) = (to_pixels(tab, 600, 610), to_pixels(tab, 916, 535))
  for is_interrupted in [true, false] {
    expect tab.is_disabled("Undo")
    tab.finger_down(css("canvas"), from.0, from.1)
    tab.finger_move(css("canvas"), to.0, to.1)
    if is_interrupted { tab.cancel_touch() } else { tab.finger_up() }
  }

  expect anchor(tab) == Pose(911, 529, 324)
}

test "she snaps once she's turned to within 10 degrees, and her rod keeps its bend" {
  set_time_limit(2m)
  tab = open_with_hints(dropped_anchor, 1)
  drag(tab, (380, 380), (572, 317))
  before = saved_layout(tab, dropped_anchor).her
  expect before.pose == Pose(572, 317, 0)
  turn_to(tab, dropped_anchor, :her, 357)
  expect saved_layout(tab, dropped_anchor).her.pose == Pose(572, 317, 357)
  turn_to(tab, dropped_anchor, :her, 356)
  her = saved_layout(tab, dropped_anchor).her
  expect her.pose == Pose(569, 313, 346) and her.rod == before.rod and her.lure() == Point(691, 197)
}

// In Lean Times with both hints showing, she's snapped onto her outline.
fn with_her_on_her_outline() -> BrowserTab {
  tab = open_with_hints(lean_times, 2)
  drag(tab, (600, 390), (585, 320))
  turn_to(tab, lean_times, :her, 197)
  expect saved_layout(tab, lean_times).her.pose == Pose(583, 318, 200)
  tab
}

fn drag_lure(tab: BrowserTab, x: Int, y: Int) -> List<Point> {
  lure = saved_layout(tab, lean_times).her.lure()
  drag(tab, (lure.x, lure.y), (x, y))
  saved_layout(tab, lean_times).her.rod_points()[1..]
}

const outlined_rod: List<Point> = [Point(559, 215), Point(559, 161), Point(556, 107)]

test "the rod snaps when the lure is let go within 15 units of its own" {
  set_time_limit(2m)
  tab = with_her_on_her_outline()
  expect drag_lure(tab, 556, 127)[2] == Point(556, 127)
  expect drag_lure(tab, 562, 115) == outlined_rod
}

test "the rod doesn't snap unless she's exactly on her outline" {
  set_time_limit(2m)
  tab = with_her_on_her_outline()
  drag(tab, (583, 318), (603, 318))
  expect saved_layout(tab, lean_times).her.pose == Pose(603, 318, 200)
  expect drag_lure(tab, 562, 115)[2] == Point(562, 115)
}

test "a snap can win the scene" {
  set_time_limit(2m)
  tab = with_her_on_her_outline()
  expect drag_lure(tab, 562, 115) == outlined_rod

  // The hull is hollow, so it's picked up 20 below its center.
  click_at(tab, (600, 640))
  turn_to(tab, lean_times, :piece(0), 357)
  expect saved_layout(tab, lean_times).pieces[0].pose == Pose(600, 620, 357)
  begin_drag(tab, (600, 640), (590, 417))
  expect roster(tab)[0] == "3 of 4 fooled"
  tab.pointer_up()
  expect roster(tab)[0] == "4 of 4 fooled"
  wait(5s)
  tab.click("Scenes")
  expect tab.texts(css("li:has(.tick)")) == ["8. Lean Times (won)"]
}

test "a drag that wins beside its outline still wins once it's let go, and the win is saved" {
  tab = open_calm_scene(first_light)
  drag(tab, (330, 400), (330, 460))
  for label in ["Hint", "Next hint"] { tab.click(label) }
  begin_drag(tab, (660, 580), (540, 414))
  expect roster(tab)[0] == "1 of 1 fooled"
  tab.pointer_up()
  expect roster(tab)[0] == "1 of 1 fooled"
  tab.reload()
  tab.click("Scenes")
  expect tab.texts(css("li:has(.tick)")) == ["1. First Light (won)"]
}

type Stroke = solid | dashed | missing

// Reads the pixels along the middle of an edge. Only a hint's green, or chalk, is this bright.
fn stroke_along(frame: Frame, edge: Segment) -> Stroke {
  match List
      .filled_by(24, i => Vec.along(edge, F64(i + 8) / 40.0))
      .count(at => frame.color(at).g > 200) {
    24 => :solid
    0 => :missing
    else => :dashed
  }
}

// Her brow, the first link of her rod, and the longest edge of the first piece, as they're
// outlined.
fn strokes(tab: BrowserTab, number: SceneNumber) -> List<Stroke> {
  (frame, answer) = (Frame(tab), scene_numbered(number).solved())
  rod = answer.her.rod_points()
  longest = answer.pieces[0].shape().edges.max_by(Segment.length) else panic("it has no edges")
  [answer.her.shape().edges[30], Segment { from: rod[0], to: rod[1] }, longest].map(
    edge => stroke_along(frame, edge)
  )
}

test "the anchor's outline is solid just while the anchor lies exactly on it" {
  set_time_limit(2m)
  tab = open_with_hints(dropped_anchor, 2)
  begin_drag(tab, (600, 610), (920, 541))
  expect strokes(tab, dropped_anchor) == [:dashed, :dashed, :dashed]
  tab.pointer_up()
  expect strokes(tab, dropped_anchor) == [:dashed, :dashed, :solid]
  tab.press("shift+right")
  expect strokes(tab, dropped_anchor) == [:dashed, :dashed, :dashed]
  tab.press("shift+left")
  expect strokes(tab, dropped_anchor) == [:dashed, :dashed, :solid]
  tab.click("Next hint")
  tab.click("Hide hints")
  expect strokes(tab, dropped_anchor)[..2] == [:missing, :missing]
}

test "the rod's outline goes solid separately from hers, and only where it's outlined" {
  set_time_limit(2m)
  tab = with_her_on_her_outline()
  expect strokes(tab, lean_times) == [:solid, :dashed, :dashed]
  expect drag_lure(tab, 562, 115) == outlined_rod
  expect strokes(tab, lean_times) == [:solid, :solid, :dashed]
  drag(tab, (583, 318), (603, 318))
  expect strokes(tab, lean_times) == [:dashed, :dashed, :dashed]
}

test "her solid outline doesn't hide the red marks of what's exposed" {
  tab = with_her_on_her_outline()
  (frame, belly) = (Frame(tab), saved_layout(tab, lean_times).her.shape().edges[7])
  expect frame.shows(Vec.along(belly, 0.5), is_red)
}
