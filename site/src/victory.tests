import test_tabs { css, wait }
import ./draw/pixels { Frame }
import ./game/atlas { rush_hour, whole_school }
import ./player {
  alarmed, before_her, before_pip, begin_drag, drag, fooled, open_game, point, roster, slab, win,
}
import ./rules/geometry { Point }
import ./rules/vec { Vec }

with test_tabs

test "once all are fooled they drift in, and nothing can be moved" {
  tab = open_game()
  expect Frame(tab).color(Vec(1010.0, 376.0)).g > 200
  drag(tab, slab, before_her)
  drag(tab, before_her, slab)

  // Pip lingers at the lure from 2.2 seconds until her jaws start to darken the sea, at 2.6.
  wait(2100ms)
  expect Frame(tab).color(Vec(495.0, 262.0)).g > 200
    and Frame(tab).color(Vec(1010.0, 376.0)).g < 120
  wait(2s)
  expect roster(tab) == fooled and tab.is_visible("Pip saw only the light.")
  tab.click("Play again")
  expect roster(tab) == alarmed and not tab.is_visible("Pip saw only the light.")
}

test "passing through a winning place wins nothing" {
  tab = open_game()
  begin_drag(tab, slab, before_her)
  wait(5s)
  point(tab, before_pip.0, before_pip.1)
  tab.pointer_up()
  wait(5s)
  expect not tab.is_visible("Pip saw only the light.")
}

test "playing again puts the hints away, and the next feast starts from its beginning" {
  tab = open_game()
  tab.click("Hint")
  drag(tab, slab, before_her)
  wait(5s)
  tab.click("Play again")
  expect tab.is_enabled("Hint")
  always(() => tab.count(css(".victory")) == 0, () => drag(tab, slab, before_her))
}

test "starting over in a feast begins the scene afresh, and keeps the win" {
  tab = open_game()
  drag(tab, slab, before_her)
  expect roster(tab) == fooled
  wait(1s)
  tab.click("Start over")
  expect roster(tab) == alarmed and tab.is_disabled("Undo")
  always(() => tab.count(css(".victory")) == 0, () => wait(5s))
  tab.click("Scenes")
  expect tab.texts(css("li:has(.tick)")) == ["1. First Light (won)"]
}

test "the twelfth scene leads to the thirteenth" {
  set_time_limit(2m)
  tab = win(whole_school, Point(350, 230))
  expect tab.count(css(".victory p")) == 1
  tab.click("Next scene")
  expect tab.texts(css("h2")) == ["Passing By"]
}

test "the last charted scene says so, and leads to the top of the trench" {
  set_time_limit(2m)
  tab = win(rush_hour, Point(330, 300))
  expect tab.has_text(css(".victory"), "That was the last charted scene.")
  tab.click("Dive deeper")
  expect tab.texts(css("h2")) == ["The Trench, 1,100 m down"]
}
