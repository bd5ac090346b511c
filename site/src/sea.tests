import test_tabs
import ./player { brightness, color, open_game }

with test_tabs

// Pip is at (1000, 370), and the slab's outermost corners are (662, 492) and (679, 656). So at x =
// 620 its wedge runs from y = 507 to y = 709.
test "a wedge is drawn just where the slab blocks the view" {
  tab = open_game()
  for y in [513, 600, 703] { expect brightness(tab, 620, y) < 90 }
  for (x, y) in [(620, 500), (620, 715), (720, 560)] { expect brightness(tab, x, y) > 150 }
}

// The middle of her longest row of teeth is at (394, 388), so halfway to Pip is (697, 379).
test "an alarm's red line runs from the watcher to what it saw" {
  tab = open_game()
  expect color(tab, 697, 379).r > 180 and color(tab, 697, 385).r < 100
}
