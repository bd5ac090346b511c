// Where the banner lies in a watcher's view.
import test_tabs { BoundingBox, BrowserTab, css }
import ./draw/pixels { open_scene }
import ./game/cast
import ./game/progress { charted, scene_numbered }
import ./player { resize, to_pixels }
import ./rules/watcher { Watcher }

with test_tabs

// A fish, with its tail and its thought bubble, lies within this far of its eye.
const fish_reach = 54

// The part of the window that takes in the fish, at every spot of its route.
fn box_of(tab: BrowserTab, fish: Watcher) -> BoundingBox {
  (sea, route) = (tab.bounding_box(css("canvas")), fish.route())
  (from, to) = (to_pixels(tab, route.from.x, route.from.y), to_pixels(tab, route.to.x, route.to.y))
  reach = F64(fish_reach) * max(sea.width, sea.height) / 1200.0
  BoundingBox {
    x: sea.x + min(from.0, to.0) - reach,
    y: sea.y + min(from.1, to.1) - reach,
    width: (from.0 - to.0).abs() + 2.0 * reach,
    height: (from.1 - to.1).abs() + 2.0 * reach,
  }
}

test "the banner is clear of watchers that are low on a phone's screen" {
  (number, i, size) = each(
    (charted[8], 1, (390, 844)),
    (charted[8], 3, (390, 844)),
    (charted[10], 4, (360, 640)),
    (charted[10], 2, (844, 390)),
  )

  tab = open_scene(number, has_touch_screen: each(false, true))
  resize(tab, size)
  for _ in 0..=i { tab.press("w") }
  expect tab.is_visible("Through {cast.fish(i).label}'s eyes")
  fish = box_of(tab, scene_numbered(number).start.watchers[i])
  expect not tab.bounding_box(css(".banner")).overlaps(fish)
}
