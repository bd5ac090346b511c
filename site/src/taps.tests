// Tapping a watcher on a touch screen.
import test_tabs { css }
import ./draw/pixels { open_scene }
import ./game/progress { charted }
import ./player { resize, tap_at }

with test_tabs

test "a tap opens a watcher's view, and a second tap or Show everything closes it" {
  (scene, name, eye, size) = each(
    (8, "Mabel", (1110, 90), (390, 844)),
    (7, "Juno", (880, 640), (844, 390)),
    (3, "Mabel", (1060, 220), (360, 640)),
    (17, "Nell", (1010, 650), (360, 640)),
  )

  tab = open_scene(charted[scene], has_touch_screen: true)
  resize(tab, size)
  for is_closed_by_button in [false, true] {
    tap_at(tab, eye)
    expect tab.is_visible("Through {name}'s eyes")
    if is_closed_by_button { tab.tap("Show everything") } else { tap_at(tab, eye) }
    expect tab.count(css(".banner")) == 0
  }
}
