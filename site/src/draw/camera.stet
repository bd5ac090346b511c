// How the sea is fitted to the canvas. A canvas that's taller than it's wide shows it on its side.
import ../rules/layout { sea_height, sea_width }
import ../rules/vec { Vec }

// `scale` is how many pixels of the page there are to a unit of the sea.
pub data Camera { scale: F64 = 1.0, is_sideways: Bool = false }

pub fn Camera.new(width: F64, height: F64) -> Camera {
  Camera { scale: max(max(width, height), 1.0) / F64(sea_width), is_sideways: height > width }
}

pub fn Camera.to_sea(self, pixel: Vec) -> Vec {
  @direction(pixel) / @scale + Vec(0.0, if @is_sideways { F64(sea_height) } else { 0.0 })
}

// The direction in the sea that looks like this one on the screen.
pub fn Camera.direction(self, on_screen: Vec) -> Vec {
  if @is_sideways { Vec(on_screen.y, -on_screen.x) } else { on_screen }
}

expect Camera(600.0, 360.0).to_sea(Vec(100.0, 50.0)) == Vec(200.0, 100.0)
expect Camera(360.0, 600.0).to_sea(Vec(100.0, 50.0)) == Vec(100.0, 520.0)
