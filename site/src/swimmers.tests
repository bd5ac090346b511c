// The thirteenth scene is First Light with Pip swimming between (1000, 270) and (1000, 470).
import test_tabs { BrowserTab, TestColor, css, wait }
import ./draw/pixels { Frame, open_scene }
import ./game/progress { charted }
import ./player { before_her, drag, fooled, roster, slab }
import ./rules/vec { Vec }

with test_tabs

fn open_passing_by(is_calm: Bool = false) -> BrowserTab {
  tab = open_scene(charted[12])
  tab.set_reduced_motion(is_calm)
  tab
}

fn is_white(pixel: TestColor) -> Bool { pixel.r > 245 and pixel.g > 245 and pixel.b > 245 }

// How far down the sea Pip is, going by the white of its eye while it's alarmed.
fn depth_of_pip(tab: BrowserTab) -> Int {
  frame = Frame(tab)
  white =
    List.filled_by(55, i => 262 + 4 * i).filter(y => is_white(frame.color(Vec(996.0, F64(y)))))
  expect not white.is_empty()
  white.sum() / white.size
}

// A trip from one end to the other takes about 3.6 seconds.
test "a swimmer goes to and fro, and its verdict stays the same all the while" {
  set_time_limit(2m)
  tab = open_passing_by()
  drag(tab, slab, (660, 400))
  always(
    () => roster(tab) == ["0 of 1 fooled", "Pip sees her spines!"],
    () => {
      for (pause, least, most) in [(1500ms, 340, 400), (1500ms, 455, 475), (3400ms, 265, 285)] {
        wait(pause)
        expect least < depth_of_pip(tab) < most
      }
    },
  )
}

test "with less motion a swimmer rests" {
  tab = open_passing_by(is_calm: true)
  wait(2s)
  expect (depth_of_pip(tab) - 270).abs() < 4
}

test "clicking a swimmer, its route or its name shows its view" {
  tab = open_passing_by(is_calm: true)
  match each(0..3) {
    0 => player.click_at(tab, (1030, 275))
    1 => player.click_at(tab, (1004, 440))
    else => tab.click(css(".roster button"))
  }

  expect tab.is_visible("Through Pip's eyes")
}

// The slab's lower tip is at (662, 488). At x = 200 its wedge reaches down to y = 786 from the top
// of the route, and only to 513 from the bottom.
test "a swimmer's view changes as it swims" {
  set_time_limit(2m)
  tab = open_passing_by()
  drag(tab, slab, (660, 400))
  tab.press("w")
  expect Frame(tab).water_brightness(Vec(200.0, 600.0)) < 30
  wait(3s)
  expect Frame(tab).water_brightness(Vec(200.0, 600.0)) > 100
}

test "after a win a swimmer drifts in from wherever it was" {
  set_time_limit(2m)
  tab = open_passing_by()
  wait(3400ms)
  drag(tab, slab, before_her)
  expect roster(tab) == fooled

  // About halfway, it's on the line from (1000, 470) to the lure, and not the one from (1000, 270).
  wait(1s)
  (frame, lure) = (Frame(tab), Vec(450.0, 250.0))
  for (start, is_there) in [(470.0, true), (270.0, false)] {
    line = List.filled_by(30, i => Vec(1000.0, start).mix(lure, 0.2 + 0.02 * F64(i)))
    expect line.any(at => frame.brightness(at) > 500) == is_there
  }

  wait(4s)
  expect tab.is_visible("Pip saw only the light.")
}
