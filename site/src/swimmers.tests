// Passing By is First Light with Pip swimming between (1000, 270) and (1000, 470).
import test_tabs { BrowserTab, TestColor, css, wait }
import ./draw/pixels { Frame, around, is_red }
import ./game/atlas { both_banks, passing_by }
import ./player { before_her, drag, fooled, open_calm_scene, resize, roster, slab, to_pixels }

with test_tabs

fn open_passing_by(is_calm: Bool = false) -> BrowserTab {
  tab = open_calm_scene(passing_by)
  tab.set_reduced_motion(is_calm)
  tab
}

fn is_white(pixel: TestColor) -> Bool { pixel.r > 245 and pixel.g > 245 and pixel.b > 245 }

// How far down the sea Pip is, going by the white of its eye while it's alarmed.
fn depth_of_pip(tab: BrowserTab) -> Int {
  frame = Frame(tab)
  white =
    List.filled_by(55, i => 262 + 4 * i).filter(y => is_white(frame.color(Vec(996.0, F64(y)))))
  expect not white.is_empty()
  white.sum() / white.size
}

// A trip from one end to the other takes about 3.6 seconds.
test "a swimmer goes to and fro, and its verdict stays the same all the while" {
  set_time_limit(2m)
  tab = open_passing_by()
  drag(tab, slab, (660, 400))
  always(
    () => roster(tab) == ["0 of 1 fooled", "Pip sees her spines!"],
    () => {
      for (pause, least, most) in [(1500ms, 340, 400), (1500ms, 455, 475), (3400ms, 265, 285)] {
        wait(pause)
        expect least < depth_of_pip(tab) < most
      }
    },
  )
}

test "with less motion a swimmer rests" {
  tab = open_passing_by(is_calm: true)
  wait(2s)
  expect (depth_of_pip(tab) - 270).abs() < 4
}

test "clicking a swimmer, its route or its name shows its view" {
  tab = open_passing_by(is_calm: true)
  match each(0..3) {
    0 => player.click_at(tab, (1030, 275))
    1 => player.click_at(tab, (1004, 440))
    else => tab.click(css(".roster button"))
  }

  expect tab.is_visible("Through Pip's eyes")
}

// The slab's lower tip is at (662, 488). At x = 200 its wedge reaches down to y = 786 from the top
// of the route, and only to 513 from the bottom.
test "a swimmer's view changes as it swims" {
  set_time_limit(2m)
  tab = open_passing_by()
  drag(tab, slab, (660, 400))
  tab.press("w")
  expect Frame(tab).water_brightness(Vec(200.0, 600.0)) < 30
  wait(3s)
  expect Frame(tab).water_brightness(Vec(200.0, 600.0)) > 100
}

test "after a win a swimmer drifts in from wherever it was" {
  set_time_limit(2m)
  tab = open_passing_by()
  wait(3400ms)
  drag(tab, slab, before_her)
  expect roster(tab) == fooled

  // About halfway, it's on the line from (1000, 470) to the lure, and not the one from (1000, 270).
  wait(1s)
  (frame, lure) = (Frame(tab), Vec(450.0, 250.0))
  for (start, is_there) in [(470.0, true), (270.0, false)] {
    line = List.filled_by(30, i => Vec(1000.0, start).mix(lure, 0.2 + 0.02 * F64(i)))
    expect line.any(at => frame.brightness(at) > 500) == is_there
  }

  wait(4s)
  expect tab.is_visible("Pip saw only the light.")
}

const slider = "Hold Pip on the route"

// Pip's view, with the slab where the spots from 270 to 279 see her and those past 410 miss the
// light.
fn view_past_the_slab(is_calm: Bool = false) -> BrowserTab {
  tab = open_passing_by(is_calm: is_calm)
  drag(tab, slab, (660, 400))
  tab.press("escape")
  tab.press("w")
  tab
}

fn held_depth(tab: BrowserTab) -> Int { 270 + (tab.value(slider).to_int() else panic("no step")) }

test "a held swimmer shows the view from that spot, and keeps its verdict" {
  set_time_limit(2m)
  tab = view_past_the_slab()
  for (depth, shows_lure, shows_her) in [
    (350, true, false), (450, false, false), (270, true, true),
  ] {
    tab.type(slider, "{depth - 270}")
    wait(1s)
    frame = Frame(tab)
    expect (depth_of_pip(tab) - depth).abs() < 4
    expect (frame.brightness(Vec(453.0, 253.0)) > 600) == shows_lure
    expect around(Vec(321.0, 346.0), 1.0).any(at => is_red(frame.color(at))) == shows_her
    expect frame.water_brightness(Vec(320.0, 410.0)) < 30
    expect roster(tab) == ["0 of 1 fooled", "Pip sees her spines!"]
  }
}

test "a swimmer is held where it's dragged to, until the player leaves its view" {
  set_time_limit(2m)
  tab = view_past_the_slab()
  drag(tab, (1000, 440), (960, 350))
  wait(1s)
  expect held_depth(tab) == 350 and tab.is_visible("Through Pip's eyes")
  tab.click("Show everything")
  tab.press("w")
  wait(1s)
  expect 400 < held_depth(tab) < 450
}

test "the keys and the buttons hold a swimmer at any spot, and leave nothing to undo" {
  set_time_limit(2m)
  tab = open_passing_by(is_calm: true)
  tab.press("w")
  for key in ["down", "down", "down", "shift+up", "left", "d", "d", "a", "shift+a"] {
    tab.press(key)
  }

  expect held_depth(tab) == 308
  for button in ["One spot on", "One spot on", "One spot back"] { tab.click(button) }
  tab.set_reduced_motion(false)
  wait(1s)
  expect held_depth(tab) == 309
  expect tab.is_disabled("Undo") and tab.stored(:local, "unfinished") is none
}

test "with a thing chosen, the arrows move that unless the slider has the focus" {
  tab = open_passing_by(is_calm: true)
  for key in ["n", "w", "d"] { tab.press(key) }
  tab.press_in(slider, "right")
  expect held_depth(tab) == 281 and tab.is_disabled("Undo")
  tab.press_in("Show everything", "down")
  expect held_depth(tab) == 281 and tab.is_enabled("Undo")
  tab.press_in(slider, "escape")
  expect not tab.is_visible("Through Pip's eyes")
}

test "on a phone a finger holds a swimmer, and a second finger is ignored" {
  set_time_limit(2m)
  tab = open_passing_by()
  resize(tab, (390, 800))
  (from, to, her) = (to_pixels(tab, 1000, 460), to_pixels(tab, 1000, 330), to_pixels(tab, 330, 400))
  tab.finger_down(css("canvas"), from.0, from.1)
  tab.finger_up()
  tab.finger_down(css("canvas"), from.0, from.1)
  tab.finger_down(css("canvas"), her.0, her.1, finger: 2)
  tab.finger_move(css("canvas"), to.0, to.1)
  tab.finger_move(css("canvas"), 40.0, 40.0, finger: 2)
  tab.finger_up(finger: 2)
  tab.finger_up()
  wait(1s)
  expect held_depth(tab) == 330 and tab.is_disabled("Undo")
}

test "holding one swimmer leaves the others swimming" {
  set_time_limit(2m)
  tab = open_calm_scene(both_banks)
  tab.set_reduced_motion(false)
  for key in ["w", "a"] { tab.press(key) }
  wait(2s)
  expect tab.value(slider) == "0"
  tab.press("w")
  expect tab.value("Hold Mabel on the route").to_int() is some(60..=140)
}

// On a phone the sea lies on its side, and Pip sets out toward the left.
test "the slider runs the way that the route does on the screen" {
  tab = open_passing_by(is_calm: true)
  resize(tab, (390, 800))
  tab.press("w")
  tab.press_in(slider, "left")
  expect held_depth(tab) == 271
  expect tab.bounding_box("One spot on").x < tab.bounding_box("One spot back").x
}
