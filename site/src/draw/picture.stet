// One frame, from the sand upward.
import browser
import math { pi }
import ../rules/layout { Layout, sea_height }
import ../rules/vec { Vec }
import ./camera { Camera }
import ./ink { Pen }
import ./pieces
import ./seabed

// `time` is in seconds, and only moves things that have no part in the rules.
pub data Picture { layout: read Layout, camera: Camera, time: F64 }

pub fn draw(pen: Pen, picture: Picture, pixel_ratio: F64) {
  pen.save()
  look_through(pen, picture.camera, pixel_ratio)
  seabed.draw_sand(pen)
  draw_scenery(pen, picture.layout)
  seabed.draw_snow(pen, picture.time)
  pen.restore()
}

fn draw_scenery(pen: Pen, layout: Layout) {
  lure = Vec.at(layout.her.lure())
  for piece in layout.pieces { pieces.draw_piece(pen, piece, lure) }
}

fn look_through(pen: Pen, camera: Camera, pixel_ratio: F64) {
  pen.line_cap = :round
  pen.line_join = :round
  pen.scale(camera.scale * pixel_ratio, camera.scale * pixel_ratio)
  if camera.is_sideways {
    pen.translate(sea_height, 0)
    pen.rotate(pi / 2.0)
  }
}
