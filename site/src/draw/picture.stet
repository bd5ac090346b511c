// One frame, from the sand upward.
import browser
import math { pi }
import ../game/cast
import ../rules/layout { Layout, sea_height }
import ../rules/moves { Thing }
import ../rules/vec { Vec }
import ../rules/verdict { Glimpse, Survey }
import ./camera { Camera }
import ./handles
import ./hunter
import ./ink { Pen }
import ./pieces
import ./seabed
import ./shadows
import ./watchers { Swimmer }

// `time` is in seconds, and only moves things that have no part in the rules.
pub data Picture {
  layout: read Layout,
  survey: read Survey,
  glimpses: [Glimpse],
  chosen: Thing?,
  camera: Camera,
  time: F64,
}

pub fn draw(pen: Pen, picture: Picture, pixel_ratio: F64) {
  pen.save()
  look_through(pen, picture.camera, pixel_ratio)
  seabed.draw_sand(pen)
  shadows.draw_wedges(pen, picture.layout)
  draw_scenery(pen, picture.layout)
  hunter.draw_body(pen, picture.layout.her, picture.time)
  hunter.draw_rod(pen, picture.layout.her)
  hunter.draw_lure(pen, Vec.at(picture.layout.her.lure()), picture.time)
  shadows.draw_exposure(pen, picture.glimpses)
  draw_watchers(pen, picture)
  if picture.chosen is some(thing) { handles.draw_chosen(pen, picture.layout, thing) }
  seabed.draw_snow(pen, picture.time)
  pen.restore()
}

fn draw_scenery(pen: Pen, layout: Layout) {
  lure = Vec.at(layout.her.lure())
  for piece in layout.pieces { pieces.draw_piece(pen, piece, lure) }
}

fn draw_watchers(pen: Pen, picture: Picture) {
  lure = Vec.at(picture.layout.her.lure())
  for i, verdict in picture.survey.verdicts {
    eye = Vec.at(picture.layout.watchers[i])
    fish = Swimmer { eye, heading: (lure - eye).angle(), hue: cast.fish(i).hue, verdict }
    shadows.draw_sight_line(pen, eye, verdict, lure, picture.time)
    watchers.draw_fish(pen, fish, picture.time)
    watchers.draw_thought(pen, fish, picture.camera)
  }
}

fn look_through(pen: Pen, camera: Camera, pixel_ratio: F64) {
  pen.line_cap = :round
  pen.line_join = :round
  pen.scale(camera.scale * pixel_ratio, camera.scale * pixel_ratio)
  if camera.is_sideways {
    pen.translate(sea_height, 0)
    pen.rotate(pi / 2.0)
  }
}
