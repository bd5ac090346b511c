import test_tabs { css }
import ./draw/pixels { Frame }
import ./game/atlas { first_light }
import ./player {
  alarmed, before_her, before_pip, begin_drag, click_at, drag, fooled, open_game, point, resize,
  roster, saved_layout, slab, to_pixels, unaware,
}

with test_tabs

// Pip is at (1000, 370), and the slab's outermost corners are (662, 492) and (679, 656). So at x =
// 620 its wedge runs from y = 507 to y = 709.
test "a wedge is drawn just where the slab blocks the view" {
  frame = Frame(open_game())
  for y in [513.0, 600.0, 703.0] { expect frame.brightness(Vec(620.0, y)) < 90 }
  for at in [Vec(620.0, 500.0), Vec(620.0, 715.0), Vec(720.0, 560.0)] {
    expect frame.brightness(at) > 150
  }
}

// The middle of her longest row of teeth is at (394, 388), so halfway to Pip is (697, 379).
test "an alarm's red line runs from the watcher to what it saw" {
  frame = Frame(open_game())
  expect frame.color(Vec(697.0, 379.0)).r > 180 and frame.color(Vec(697.0, 385.0)).r < 100
}

test "the verdict follows a piece while it's dragged" {
  tab = open_game()
  begin_drag(tab, slab, before_her)
  expect roster(tab) == fooled
  point(tab, 540, 330)
  expect roster(tab) == ["0 of 1 fooled", "Pip sees her jaw!"]
  point(tab, before_pip.0, before_pip.1)
  tab.pointer_up()
  point(tab, 100, 100)
  expect roster(tab) == unaware
}

test "she can be dragged into a shadow, and her lure out of it" {
  tab = open_game()
  drag(tab, (450, 250), (490, 400))
  drag(tab, (330, 400), (330, 200))
  drag(tab, slab, (700, 400))
  expect roster(tab) == alarmed
  drag(tab, (330, 200), (330, 400))
  expect roster(tab) == unaware
  begin_drag(tab, (490, 400), (400, 220))
  expect roster(tab) == fooled
}

test "a handle turns the chosen piece, and so does the wheel" {
  set_time_limit(2m)
  tab = open_game()
  click_at(tab, slab)
  expect Frame(tab).color(Vec(725.0, 580.0)).r < 40
  if each(true, false) {
    drag(tab, (660, 466), (800, 580))
  } else {
    for _ in 0..18 { tab.scroll_by(css("canvas"), 0.0, 100.0) }
  }

  frame = Frame(tab)
  expect frame.color(Vec(725.0, 580.0)).r > 60 and frame.color(Vec(660.0, 510.0)).r < 40
}

test "small scrolls of the wheel add up, and a large one turns by only 5 degrees" {
  tab = open_game()
  click_at(tab, slab)
  for (pixels, angle) in [(5.0, 90), (5.0, 90), (5.0, 90), (5.0, 91), (400.0, 96)] {
    tab.scroll_by(css("canvas"), 0.0, pixels)
    expect saved_layout(tab, first_light).pieces[0].pose.angle == angle
  }
}

test "on a phone, a second finger is ignored and an interrupted drag is put back" {
  tab = open_game()
  resize(tab, (390, 800))
  (from, to, her) = (to_pixels(tab, 660, 580), to_pixels(tab, 540, 400), to_pixels(tab, 330, 400))
  tab.finger_down(css("canvas"), from.0, from.1)
  tab.finger_move(css("canvas"), to.0, to.1)
  tab.finger_down(css("canvas"), her.0, her.1, finger: 2)
  tab.finger_move(css("canvas"), 40.0, 40.0, finger: 2)
  tab.finger_up(finger: 2)
  expect roster(tab) == fooled
  tab.cancel_touch()
  expect roster(tab) == alarmed
}

// With the slab at (540, 330), its wedge's lower border passes x = 350 at y = 438.
test "clicking a watcher shows only the part of her that it can see" {
  set_time_limit(2m)
  tab = open_game()
  drag(tab, slab, (540, 330))
  click_at(tab, (1000, 370))
  expect tab.is_visible("Through Pip's eyes")
  frame = Frame(tab)
  expect frame.brightness(Vec(350.0, 432.0)) < 30 and frame.brightness(Vec(350.0, 442.0)) > 120
  match each(0..3) {
    0 => click_at(tab, (1000, 370))
    1 => tab.click("Show everything")
    else => tab.click(css(".roster button"))
  }

  expect not tab.is_visible("Through Pip's eyes") and Frame(tab).brightness(Vec(350.0, 432.0)) > 120
}

test "clicking a watcher's tail shows its view too" {
  tab = open_game()
  click_at(tab, (1046, 390))
  expect tab.is_visible("Through Pip's eyes")
}

// The lure starts at (450, 250).
test "through a watcher's eyes the lure shines only if it's in view" {
  tab = open_game()
  tab.click(css(".roster button"))
  expect Frame(tab).brightness(Vec(452.0, 252.0)) > 600
  drag(tab, slab, before_pip)
  expect Frame(tab).brightness(Vec(453.0, 253.0)) < 30
}

test "hints outline an answer a thing at a time, and can be put away" {
  tab = open_game()
  in_outline = Vec(540.0, 440.0)
  plain = Frame(tab).color(in_outline).g
  tab.click("Hint")
  expect Frame(tab).color(in_outline).g < plain + 5
  tab.click("Next hint")
  expect Frame(tab).color(in_outline).g > plain + 15 and roster(tab) == alarmed
  tab.click("Hide hints")
  expect Frame(tab).color(in_outline).g < plain + 5
}

test "a scene where no piece moves has just one hint" {
  tab = open_game()
  tab.click("Scenes")
  tab.click("3. Round the Corner")
  for label in ["Hide hints", "Hint"] {
    tab.click(css(".hint"))
    expect tab.texts(css(".hint")) == [label]
  }
}

// The plank lies end-on, from x = 462 to 658. It hides (150, 505) from Pip, and (150, 330) from
// Mabel.
test "each watcher has its own view" {
  tab = open_game()
  tab.click("Scenes")
  tab.click("2. Broadside")
  (low, high) = (Vec(150.0, 505.0), Vec(150.0, 330.0))
  for (eye, hidden, seen) in [((1020, 270), low, high), ((1040, 480), high, low)] {
    click_at(tab, eye)
    frame = Frame(tab)
    expect frame.brightness(hidden) < 30 and frame.brightness(seen) > 120
  }
}
