// The page in windows of every size, down to one that's zoomed to 400%.
import test_tabs { BoundingBox, BrowserTab, css }
import ./game/atlas { blink, four_corners, mind_the_gap, rush_hour, trench_at, whole_school }
import ./player { open_calm_scene, open_game, resize, roster, win }
import ./rules/geometry { Point }

with test_tabs

// Whether it fits the window once the page has been scrolled up or down to it.
fn fits(box: BoundingBox, size: (Int, Int)) -> Bool {
  0.0 <= box.x and box.x + box.width <= F64(size.0) and box.height <= F64(size.1)
}

fn check_readable(tab: BrowserTab, size: (Int, Int)) {
  (advice, sea) = (tab.bounding_box(css("hgroup p")), tab.bounding_box(css("canvas")))
  expect not tab.overflows_horizontally(css("html, hgroup p, .roster button"))
  expect not tab.bounding_boxes(css("button, canvas")).any(box => box.overlaps(advice))

  // That's about three words to a line.
  expect advice.width >= 150.0 and fits(advice, size)
  expect sea.width >= 150.0 and fits(sea, size)

  // The list may scroll sideways.
  list = tab.bounding_box(css(".roster ul"))
  expect fits(list, size) and not list.overlaps(sea)
  expect tab.bounding_boxes(css(".roster button")).all(verdict => verdict.width <= list.width)
}

test "Four Corners can be read and played at 320 by 256" {
  tab = open_calm_scene(four_corners)
  resize(tab, (320, 256))
  check_readable(tab, (320, 256))
  tab.click("Hint")
  expect tab.is_visible("Next hint")
}

// These lie on both sides of each size at which the layout changes.
const widths = [320, 390, 480, 559, 560, 639, 640, 703, 704, 1280]
const heights = [256, 320, 479, 480, 800]

// Mind the Gap has the longest advice, and Rush Hour has wide verdicts and many of them.
test "the advice, each verdict and the whole sea can be seen in any window" {
  set_time_limit(3m)
  tab = open_calm_scene(each(mind_the_gap, rush_hour), has_touch_screen: each(false, true))
  for width in widths {
    for height in heights {
      resize(tab, (width, height))
      check_readable(tab, (width, height))
    }
  }
}

// Hovering scrolls to a control, and fails if it's covered.
fn check_reachable(tab: BrowserTab, size: (Int, Int), targets: [Text]) {
  for target in targets {
    tab.hover(target)
    box = tab.bounding_box(target)
    expect fits(box, size) and 0.0 <= box.y + 1.0 and box.y + box.height - 1.0 <= F64(size.1)
  }
}

const tools: List<Text> = ["Scenes", "Mute", "How to play", "Undo", "Redo", "Start over", "Hint"]

fn verdicts(count: Size) -> List<Text> {
  List.filled_by(count, i => css(".roster li:nth-child({i + 1}) button"))
}

test "every button can be reached in a small window" {
  set_time_limit(3m)
  size = each((320, 256), (320, 320), (559, 256))
  tab = open_calm_scene(rush_hour, has_touch_screen: each(false, true))
  resize(tab, size)
  tab.press("w")
  check_reachable(tab, size, tools + verdicts(6))
  check_reachable(tab, size, ["Show everything", "One spot back", "One spot on"])
  tab.click("How to play")
  check_reachable(tab, size, ["Back to the hunt"])
  tab.click("Back to the hunt")
  tab.click("Scenes")
  check_reachable(tab, size, ["1. First Light", "Close", "Dive into the endless trench"])
}

// The last scene's card is the tallest.
test "the card for a win covers no advice, verdict or button in a small window" {
  set_time_limit(3m)
  tab = win(rush_hour, Point(330, 300))
  for size in [(320, 256), (320, 320), (320, 520), (559, 256), (560, 256)] {
    resize(tab, size)
    card = tab.bounding_box(css(".victory"))
    expect not tab.bounding_boxes(css("hgroup p, .roster ul, .tools")).any(it => it.overlaps(card))
    check_reachable(tab, size, ["Play again", "Dive deeper"])
  }
}

test "the fullest scene fits a phone, either way up" {
  set_time_limit(2m)
  tab = open_game()
  tab.click("Scenes")
  tab.click("12. The Whole School")
  for (width, height) in [(360, 640), (740, 360)] {
    resize(tab, (width, height))
    hint = tab.bounding_box("Hint")
    expect not tab.overflows_horizontally(css("html")) and hint.y + hint.height <= F64(height)
  }
}

test "a phone shows every verdict without scrolling, and the sea doesn't move when they change" {
  set_time_limit(3m)
  tab = open_calm_scene(each(whole_school, trench_at(3200), blink))
  for (width, height) in [(1280, 800), (360, 640), (390, 664), (390, 844)] {
    resize(tab, (width, height))
    (list, sea) = (tab.bounding_box(css(".roster ul")), tab.bounding_box(css("canvas")))
    expect not tab.overflows_horizontally(css(".roster ul")) and list.x + list.width <= F64(width)
    expect list.y + list.height <= F64(height) and not list.overlaps(sea)
    for i in 1..=tab.count(css(".roster li")) {
      expect not tab.overflows_horizontally(css(".roster li:nth-child({i}) button"))
    }
  }

  (before, sea) = (roster(tab), tab.bounding_box(css("canvas")))
  for key in ["n", "ctrl+left", "right", "right", "right", "right", "right"] { tab.press(key) }
  expect roster(tab) != before and tab.bounding_box(css("canvas")) == sea
}

test "phones and larger windows keep the size of their sea" {
  set_time_limit(3m)
  has_touch_screen = each(false, true)
  tab = open_calm_scene(rush_hour, has_touch_screen: has_touch_screen)
  for (size, by_mouse, by_touch) in [
    ((320, 568), 304, 304),
    ((360, 640), 380, 344),
    ((390, 844), 584, 562),
    ((568, 320), 346, 346),
    ((640, 360), 415, 389),
    ((844, 390), 465, 465),
    ((768, 1024), 876, 850),
    ((1280, 800), 1114, 1113),
  ] {
    resize(tab, size)
    sea = tab.bounding_box(css("canvas"))
    expect max(sea.width, sea.height) >= F64(if has_touch_screen { by_touch } else { by_mouse })
  }
}
