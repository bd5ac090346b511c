// What the page tests share. Their positions are all in the sea's own units.
import test_tabs { BrowserTab, TestColor, css, open_tab, wait }

pub fn open_game() -> BrowserTab {
  tab = open_tab("/")
  tab.set_frame_rate(5)
  wait(250ms)
  tab
}

pub fn to_pixels(tab: BrowserTab, x: Int, y: Int) -> (F64, F64) {
  box = tab.bounding_box(css("canvas"))
  if box.height > box.width {
    (F64(720 - y) * box.width / 720.0, F64(x) * box.height / 1200.0)
  } else {
    (F64(x) * box.width / 1200.0, F64(y) * box.height / 720.0)
  }
}

pub fn color(tab: BrowserTab, x: Int, y: Int) -> TestColor {
  wait(250ms)
  (left, top) = to_pixels(tab, x, y)
  tab.color_at(css("canvas"), left, top)
}

pub fn brightness(tab: BrowserTab, x: Int, y: Int) -> Int {
  pixel = color(tab, x, y)
  pixel.r + pixel.g + pixel.b
}

pub fn roster(tab: BrowserTab) -> List<Text> { tab.texts(css(".tally, .roster li")) }
