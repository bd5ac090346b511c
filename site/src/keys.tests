import random
import test_tabs { BrowserTab, css, wait }
import ./draw/pixels { Frame }
import ./game/atlas { first_light, keyhole, start_of, trench_at, wreck_of_the_marigold }
import ./game/targets
import ./player {
  alarmed, before_her, before_pip, begin_drag, click_at, drag, fooled, open_calm_scene, open_game,
  resize, roster, saved_layout, slab, unaware,
}
import ./rules/layout { Layout }
import ./rules/moves { Thing, moved, pose_of }
import ./rules/shape { Pose }

with test_tabs

fn press_times(tab: BrowserTab, key: Str, times: Int) {
  for _ in 0..times { tab.press(key) }
}

test "a scene can be won by the keyboard alone, which then leads on to the next" {
  set_time_limit(2m)
  tab = open_game()
  tab.click("Scenes")
  tab.click("2. Broadside")
  press_times(tab, "n", 5)
  expect tab.has_text(css("footer"), "Plank chosen")
  press_times(tab, "left", 5)
  press_times(tab, "e", 18)
  expect roster(tab)[0] == "2 of 2 fooled"
  wait(5s)
  tab.press("enter")
  expect tab.texts(css("h2")) == ["Round the Corner"]
}

test "a held key wins as soon as it reaches a winning place" {
  tab = open_game()
  drag(tab, slab, (540, 480))
  tab.key_down("up")
  for _ in 0..15 { tab.key_repeat("up") }
  wait(5s)
  expect tab.is_visible("Pip saw only the light.")
}

test "undo, redo and starting over work by button and by key" {
  tab = open_game()
  expect tab.is_disabled("Undo") and tab.is_disabled("Redo")
  drag(tab, slab, before_pip)
  tab.click("Undo")
  expect roster(tab) == alarmed
  tab.click("Redo")
  expect roster(tab) == unaware
  tab.click("Start over")
  expect roster(tab) == alarmed
  tab.press("ctrl+z")
  expect roster(tab) == unaware
  tab.press("ctrl+shift+z")
  expect roster(tab) == alarmed
}

test "during a drag Undo does nothing, and Escape puts the piece back" {
  tab = open_game()
  drag(tab, slab, before_pip)
  begin_drag(tab, before_pip, before_her)
  tab.press("ctrl+z")
  expect roster(tab) == fooled
  tab.press("escape")
  tab.pointer_up()
  expect roster(tab) == unaware
}

test "W goes round the watchers, but not from behind the help" {
  tab = open_game()
  tab.press("w")
  tab.click("How to play")
  tab.press("w")
  tab.click("Back to the hunt")
  expect tab.is_visible("Through Pip's eyes")
  tab.press("w")
  expect not tab.is_visible("Through Pip's eyes")
}

// On a phone the sea lies on its side, so the way from the slab to her is up and to the right.
test "the arrows follow the screen when the sea is on its side" {
  tab = open_game()
  resize(tab, (390, 800))
  press_times(tab, "n", 5)
  press_times(tab, "up", 6)
  press_times(tab, "right", 4)
  frame = Frame(tab)
  expect frame.color(Vec(600.0, 470.0)).r > 60 and frame.color(Vec(660.0, 540.0)).r < 50
}

// The rings of four watchers make a wall from (664, 141) to (971, 630), which pens in the shard.
test "the keyboard can bring out a piece that starts behind the watchers" {
  number = trench_at(392_100)
  tab = open_calm_scene(number)
  press_times(tab, "n", 5)
  expect tab.has_text(css("footer"), "Shard chosen")
  expect saved_layout(tab, number).pieces[0].pose.at.x == 945
  tab.press("ctrl+left")
  expect saved_layout(tab, number).pieces[0].pose.at.x < 664
}

// The layout after dragging a thing this way until it first comes out beyond something.
fn dragged_over(layout: Layout, thing: Thing, way: Vec) -> Layout {
  var was_blocked = false
  for far in 1..1200 {
    at = (Vec.at(pose_of(layout, thing).at) + way * F64(far)).nearest_point()
    if not (0 < at.x < 1200 and 0 < at.y < 720) { break }
    dropped = moved(layout, thing, :pull(at))
    if pose_of(dropped, thing).at != at {
      was_blocked = true
    } else if was_blocked {
      return dropped
    }
  }

  layout
}

test "the keys hop a thing over whatever a drag would, and otherwise leave it be" {
  set_time_limit(3m)
  number = each(keyhole, wreck_of_the_marigold, trench_at(1900))
  var rng = random.new(Int(number)), layout = start_of(number), hops = 0
  tab = open_calm_scene(number)
  for thing in targets.things(layout) {
    tab.press("n")
    if thing is :joint(_) { continue }
    for _ in 0..2 {
      (key, x, y) = [("left", -1, 0), ("right", 1, 0), ("up", 0, -1), ("down", 0, 1)][rng.below(4)]
      tab.press(if rng.chance(0.5) { "ctrl+{key}" } else { "meta+{key}" })
      expected = dragged_over(layout, thing, Vec(F64(x), F64(y)))
      expect saved_layout(tab, number) == expected
      if expected != layout { hops += 1 }
      layout = expected
    }
  }

  expect hops > 0
}

test "N goes round her, the rod from its lure inward, and the pieces" {
  tab = open_game()
  for name in ["Anglerfish", "Lure", "Rod joint 2", "Rod joint 1", "Slab", "Anglerfish"] {
    tab.press("n")
    expect tab.texts(css("footer .sr-only")) == ["{name} chosen"]
  }
}

test "Backspace starts over, and Undo takes that back, and a reload keeps the layout alone" {
  tab = open_game()
  drag(tab, slab, before_pip)
  expect roster(tab) == unaware
  tab.press("backspace")
  expect roster(tab) == alarmed
  tab.click("Undo")
  expect saved_layout(tab, first_light).pieces[0].pose == Pose(800, 370, 90)
  tab.reload()
  expect saved_layout(tab, first_light).pieces[0].pose == Pose(800, 370, 90)
  expect roster(tab) == unaware and tab.is_disabled("Undo")
}

test "Alt with an arrow does nothing, and nor does Ctrl with E" {
  tab = open_game()
  click_at(tab, slab)
  for key in ["alt+left", "ctrl+e"] {
    tab.press(key)
    expect saved_layout(tab, first_light).pieces[0].pose == Pose(660, 580, 90)
  }

  tab.press("e")
  expect saved_layout(tab, first_light).pieces[0].pose == Pose(660, 580, 95)
}
