// The page in windows of every size, down to one that's zoomed to 400%.
import test_tabs { BoundingBox, BrowserTab, css }
import ./draw/pixels { open_scene }
import ./game/progress { charted }
import ./player { resize }

with test_tabs

// Whether it fits the window once the page has been scrolled up or down to it.
fn fits(box: BoundingBox, size: (Int, Int)) -> Bool {
  0.0 <= box.x and box.x + box.width <= F64(size.0) and box.height <= F64(size.1)
}

fn check_readable(tab: BrowserTab, size: (Int, Int)) {
  (advice, sea) = (tab.bounding_box(css("hgroup p")), tab.bounding_box(css("canvas")))
  expect not tab.overflows_horizontally(css("html, hgroup p, .roster button"))
  expect not tab.bounding_boxes(css("button, canvas")).any(box => box.overlaps(advice))

  // That's about three words to a line.
  expect advice.width >= 150.0 and fits(advice, size)
  expect sea.width >= 150.0 and fits(sea, size)

  // The list may scroll sideways.
  list = tab.bounding_box(css(".roster ul"))
  expect fits(list, size) and not list.overlaps(sea)
  expect tab.bounding_boxes(css(".roster button")).all(verdict => verdict.width <= list.width)
}

test "Four Corners can be read and played at 320 by 256" {
  tab = open_scene(charted[8])
  resize(tab, (320, 256))
  check_readable(tab, (320, 256))
  tab.click("Hint")
  expect tab.is_visible("Next hint")
}
