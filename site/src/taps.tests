// Tapping a watcher on a touch screen.
import test_tabs { css }
import ./game/atlas {
  first_light, four_corners, front_and_back, lean_times, passing_by, rush_hour, start_of,
}
import ./game/cast
import ./game/numbering { charted }
import ./player { click_at, open_calm_scene, resize, tap_at }

with test_tabs

test "a tap opens a watcher's view, and a second tap or Show everything closes it" {
  (number, name, eye, size) = each(
    (four_corners, "Mabel", (1110, 90), (390, 844)),
    (lean_times, "Juno", (880, 640), (844, 390)),
    (front_and_back, "Mabel", (1060, 220), (360, 640)),
    (rush_hour, "Nell", (1010, 650), (360, 640)),
  )

  tab = open_calm_scene(number, has_touch_screen: true)
  resize(tab, size)
  for is_closed_by_button in [false, true] {
    tap_at(tab, eye)
    expect tab.is_visible("Through {name}'s eyes")
    if is_closed_by_button { tab.tap("Show everything") } else { tap_at(tab, eye) }
    expect tab.count(css(".banner")) == 0
  }
}

test "a tap on any watcher does just what a click does" {
  set_time_limit(3m)
  number = charted[each(0..charted.size)]
  tab = open_calm_scene(number, has_touch_screen: true)
  for size in [(390, 844), (360, 640), (844, 390)] {
    resize(tab, size)
    for i, fish in start_of(number).watchers {
      click_at(tab, (fish.x, fish.y))
      expect tab.is_visible("Through {cast.fish(i).label}'s eyes")
      clicked = tab.screen()
      tab.press("escape")
      tap_at(tab, (fish.x, fish.y))
      expect tab.screen() == clicked
      tab.press("escape")
    }
  }
}

// The key brings up the banner, so this doesn't depend on where the banner goes for each watcher.
test "a tap on the sea presses no control that has come under the finger" {
  tab = open_calm_scene(passing_by, has_touch_screen: true)
  tab.press("w")
  (sea, shown) = (tab.bounding_box(css("canvas")), tab.screen())
  controls = tab.bounding_boxes(css(".banner button, .banner input"))
  for box in controls {
    tab.press("w")
    tab.focus("Hint")
    (x, y) = (box.x + box.width / 2.0, box.y + box.height / 2.0)
    tab.finger_down(css("canvas"), x - sea.x, y - sea.y)
    tab.press("w")
    tab.finger_up()
    expect tab.screen() == shown and not tab.is_focused("Hint")
  }
}

// Pressing open water leaves a watcher's view, where the button would hold the swimmer.
test "a tap on the sea isn't taken for one on a button that's beside it" {
  tab = open_calm_scene(passing_by, has_touch_screen: true)
  tab.press("w")
  (sea, button) = (tab.bounding_box(css("canvas")), tab.bounding_box("One spot on"))
  tab.finger_down(css("canvas"), button.x + button.width + 3.0 - sea.x, button.y + 20.0 - sea.y)
  tab.finger_up()
  expect tab.count(css(".banner")) == 0
}

test "a tap on a watcher takes the focus from a button, as a click does" {
  tab = open_calm_scene(first_light, has_touch_screen: true)
  tab.focus("Hint")
  expect tab.is_focused("Hint")
  if each(true, false) { tap_at(tab, (1000, 370)) } else { click_at(tab, (1000, 370)) }
  expect not tab.is_focused("Hint")
}

test "a key still presses a button after a tap on the sea" {
  tab = open_calm_scene(first_light, has_touch_screen: true)
  tap_at(tab, (1000, 370))
  tab.press_in("Show everything", "enter")
  expect tab.count(css(".banner")) == 0
}
