import test_tabs { BrowserTab, TestColor, wait }
import ../game/atlas { passing_by }
import ../player { begin_drag, drag, open_calm_scene, slab }
import ./pixels { Frame, around, is_gold, is_red }

with test_tabs

fn is_pale(pixel: TestColor) -> Bool { pixel.r > 150 and pixel.b > 190 }

// How many of these depths have the color, this far to the west of Pip's route.
fn count_down(
  frame: Frame,
  top: Int,
  bottom: Int,
  west: F64,
  is_wanted: fn(TestColor) -> Bool,
) -> Int {
  var count = 0
  for y in top..bottom {
    if is_wanted(frame.color(Vec(1000.0 - west, F64(y)))) { count += 1 }
  }

  count
}

// The spots from 270 to 279 see her, those to 410 are fine, and the rest miss the light.
test "a route has red rungs where it sees her, a gold line where it's fine, and dots elsewhere" {
  set_time_limit(2m)
  tab = open_calm_scene(passing_by)
  drag(tab, slab, (660, 400))
  tab.press("escape")
  frame = Frame(tab)
  expect count_down(frame, 268, 272, 16.0, is_red) > 0
    and count_down(frame, 277, 282, 16.0, is_red) > 0
  expect count_down(frame, 284, 304, 16.0, is_red) == 0
  expect count_down(frame, 296, 316, 0.0, is_gold) == 20
    and count_down(frame, 386, 406, 0.0, is_gold) == 20
  expect 8 < count_down(frame, 415, 437, 0.0, is_pale) < 16
    and count_down(frame, 415, 437, 0.0, is_gold) == 0
}

// From (1000, 274), the tip of her spines just shows, at about (323, 347).
test "a swimmer's red line starts from a marked spot that sees her, wherever the fish is" {
  set_time_limit(2m)
  tab = open_calm_scene(passing_by)
  drag(tab, slab, (660, 400))
  tab.set_reduced_motion(false)
  wait(3600ms)
  tab.set_reduced_motion(true)
  (frame, spot) = (Frame(tab), Vec(1000.0, 274.0))
  expect frame.brightness(Vec(1012.0, 470.0)) > 500
  expect around(spot, 11.0, count: 8).all(at => frame.shows(at, is_red))
  for share in [0.1, 0.4, 0.8] {
    expect frame.shows(spot.mix(Vec(323.0, 347.0), share), is_red)
  }
}

test "a route that's fine throughout is all gold, with no mark" {
  tab = open_calm_scene(passing_by)
  begin_drag(tab, slab, (540, 400))
  frame = Frame(tab)
  for y in 300..470 by 10 { expect is_gold(frame.color(Vec(1000.0, F64(y)))) }
  expect frame.brightness(Vec(989.0, 370.0)) < 300
}
