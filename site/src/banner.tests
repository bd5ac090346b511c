// Where the banner lies in a watcher's view.
import test_tabs { BoundingBox, BrowserTab, css }
import ./game/atlas { four_corners, start_of, trench_at, wreck_of_the_marigold }
import ./game/cast
import ./game/numbering { SceneNumber, charted }
import ./player { open_calm_scene, resize, to_pixels }
import ./rules/geometry { Point }
import ./rules/watcher { Watcher }

with test_tabs

// A fish, with its tail and its thought bubble, lies within this far of its eye.
const fish_reach = 54

// The part of the window that takes in the fish, at every spot of its route.
fn box_of(tab: BrowserTab, fish: Watcher) -> BoundingBox {
  (sea, route) = (tab.bounding_box(css("canvas")), fish.route())
  (from, to) = (to_pixels(tab, route.from.x, route.from.y), to_pixels(tab, route.to.x, route.to.y))
  reach = F64(fish_reach) * max(sea.width, sea.height) / 1200.0
  BoundingBox {
    x: sea.x + min(from.0, to.0) - reach,
    y: sea.y + min(from.1, to.1) - reach,
    width: (from.0 - to.0).abs() + 2.0 * reach,
    height: (from.1 - to.1).abs() + 2.0 * reach,
  }
}

test "the banner is clear of watchers that are low on a phone's screen" {
  (number, i, size) = each(
    (four_corners, 1, (390, 844)),
    (four_corners, 3, (390, 844)),
    (wreck_of_the_marigold, 4, (360, 640)),
    (wreck_of_the_marigold, 2, (844, 390)),
  )

  tab = open_calm_scene(number, has_touch_screen: each(false, true))
  resize(tab, size)
  for _ in 0..=i { tab.press("w") }
  expect tab.is_visible("Through {cast.fish(i).label}'s eyes")
  fish = box_of(tab, start_of(number).watchers[i])
  expect not tab.bounding_box(css(".banner")).overlaps(fish)
}

const sizes = [(390, 844), (360, 640), (844, 390), (1280, 800)]

// The trench's scenes have from four to seven watchers, and up to two swimmers.
const numbers: List<SceneNumber> = charted + [1100, 1200, 2000, 2100, 3000, 3100].map(trench_at)

// A touch screen has larger buttons, and so a larger banner and a smaller sea.
test "the banner is clear of each watcher that it names, and of all of its route" {
  set_time_limit(3m)
  number = numbers[each(0..numbers.size)]
  tab = open_calm_scene(number, has_touch_screen: each(false, true))
  for size in sizes {
    resize(tab, size)
    for fish in start_of(number).watchers {
      tab.press("w")
      expect not tab.bounding_box(css(".banner")).overlaps(box_of(tab, fish))
    }

    tab.press("w")
  }
}

// The trench's routes are up to 300 units long, give or take the rounding of their ends.
test "the banner would be clear of the trench's longest route, across the middle of the sea" {
  set_time_limit(3m)
  number = trench_at(each(3000, 3100))
  tab = open_calm_scene(number, has_touch_screen: each(false, true))
  routes = [Watcher(449, 360, to: Point(751, 360)), Watcher(600, 209, to: Point(600, 511))]
  for size in sizes {
    resize(tab, size)
    for _ in start_of(number).watchers {
      tab.press("w")
      expect not routes.any(it => tab.bounding_box(css(".banner")).overlaps(box_of(tab, it)))
    }

    tab.press("w")
  }
}
