// Reading the canvas back, for any test that looks at what's drawn.
import test_tabs { BoundingBox, BrowserTab, TestColor, css, wait }
import ../player { on_canvas }
import ../rules/geometry { Point }
import ../rules/layout { Layout }
import ../rules/vec { Vec }

// With less motion, this is where every watcher rests, even a swimmer.
pub fn posts(layout: Layout) -> List<Point> { layout.watchers.map(fish => fish.post()) }

// The canvas as it is now, to be read in the sea's own units.
pub type Frame { tab: BrowserTab, canvas: BoundingBox }

pub fn Frame.new(tab: BrowserTab) -> Frame {
  wait(250ms)
  Frame { tab, canvas: tab.bounding_box(css("canvas")) }
}

pub fn Frame.color(self, at: Vec) -> TestColor {
  (left, top) = on_canvas(@canvas, at)
  @tab.color_at(css("canvas"), left, top)
}

pub fn Frame.brightness(self, at: Vec) -> Int {
  pixel = @color(at)
  pixel.r + pixel.g + pixel.b
}

// Of two points, a drifting speck can only be on one.
pub fn Frame.water_brightness(self, at: Vec) -> Int {
  min(@brightness(at - Vec(2.5, 0.0)), @brightness(at + Vec(2.5, 0.0)))
}

// A thin line may only partly cover the pixel at its center, so this tries those beside it too.
pub fn Frame.shows(self, at: Vec, is_wanted: fn(TestColor) -> Bool) -> Bool {
  is_wanted(@color(at)) or around(at, 0.8).any(near => is_wanted(@color(near)))
}

// The lure's bulb is so small and bright that it shows where she is to within a few units. A sight
// line may cover two of these four points of it.
pub fn Frame.has_lure_at(self, lure: Vec) -> Bool {
  around(lure, 4.0).count(on_bulb => @brightness(on_bulb) > 700) >= 2
}

pub fn around(at: Vec, radius: F64, count: Size = 4) -> List<Vec> {
  List.filled_by(count, i => at + Vec.toward((360.0 * F64(i) / F64(count)).to_radians()) * radius)
}

pub fn is_on_canvas(at: Vec) -> Bool { 2.0 < at.x < 1198.0 and 2.0 < at.y < 718.0 }

pub fn grid(spacing: Size) -> List<Vec> {
  var points = List<Vec>()
  for x in 20..1180 by spacing {
    for y in 20..700 by spacing { points.push(Vec(F64(x), F64(y))) }
  }

  points
}

pub fn is_red(pixel: TestColor) -> Bool { pixel.r > 230 and pixel.g < 150 and pixel.b > pixel.g }

pub fn is_gold(pixel: TestColor) -> Bool { pixel.r > 170 and pixel.g > 150 and pixel.b < 140 }
