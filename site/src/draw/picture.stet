// One frame, from the sand upward.
import browser
import math { pi }
import ../game/cast
import ../game/feast
import ../game/swim { Swim }
import ../rules/layout { Layout, sea_height }
import ../rules/moves { Thing }
import ../rules/sight
import ../rules/snap { Outlines }
import ../rules/survey { Survey }
import ../rules/vec { Vec }
import ../rules/verdict { Glimpse }
import ./camera { Camera }
import ./handles
import ./hint_outlines
import ./hunter
import ./ink { Pen }
import ./jaws
import ./pieces
import ./routes
import ./seabed
import ./shadows
import ./watchers { Figure }

// How faint the other watchers are, through the eyes of one.
const out_of_focus = 0.35

pub data Picture {
  layout: Layout,
  swims: List<Swim>,
  survey: Survey,
  glimpses: List<Glimpse>,
  fans: List<List<Vec>>,
  chosen: Thing?,
  outlines: Outlines?,
  viewer: Int?,         // The watcher whose eyes the player has borrowed.
  feast_seconds: F64?,  // How long ago the scene was won.
  camera: Camera,
  time: F64,      // In seconds. It only moves things that have no part in the rules.
  is_calm: Bool,  // The player has asked for less motion.
}

pub fn draw(pen: Pen, picture: Picture, pixel_ratio: F64) {
  pen.save()
  look_through(pen, picture.camera, pixel_ratio)
  if picture.viewer is some(viewer) {
    draw_through_eyes(pen, picture, viewer)
  } else {
    draw_from_above(pen, picture)
  }

  shadows.draw_exposure(pen, picture.glimpses)
  draw_routes(pen, picture)
  if picture.feast_seconds is some(seconds) {
    draw_feast(pen, picture, seconds)
  } else {
    draw_watchers(pen, picture)
  }

  if picture.outlines is some(outlines) {
    hint_outlines.draw(pen, outlines, picture.layout, picture.glimpses)
  }

  if picture.chosen is some(thing) {
    handles.draw_chosen(pen, picture.layout, thing, picture.outlines)
  }

  seabed.draw_snow(pen, picture.time)
  pen.restore()
}

fn draw_from_above(pen: Pen, picture: Picture) {
  her = picture.layout.her
  shadows.draw_water(pen, picture.layout, picture.swims.map(Swim.place), picture.fans)
  draw_scenery(pen, picture.layout)
  hunter.draw_body(pen, her, picture.time)
  hunter.draw_rod(pen, her)
  hunter.draw_lure(pen, Vec.at(her.lure()), picture.time)
}

// The scenery and her outline still show in the dark, so that the player can go on moving them.
fn draw_through_eyes(pen: Pen, picture: Picture, viewer: Int) {
  (her, eye) = (picture.layout.her, picture.swims[viewer].spot())
  (walls, outline) = (picture.layout.stage().walls, her.shape().edges)
  seabed.draw_sand(pen)
  ink.glow(pen, Vec.at(eye), 900.0, cast.fish(viewer).hue, 0.3)
  if sight.can_see(eye, her.lure(), walls + outline) {
    hunter.draw_lure(pen, Vec.at(her.lure()), picture.time)
  }

  shadows.black_out(pen, Vec.at(eye), outline)
  hunter.draw_body(pen, her, picture.time)
  shadows.black_out(pen, Vec.at(eye), walls)
  hunter.draw_ghost(pen, her, "rgb(200 180 230 / 0.5)")
  draw_scenery(pen, picture.layout)
}

fn draw_scenery(pen: Pen, layout: Layout) {
  lure = Vec.at(layout.her.lure())
  for piece in layout.pieces { pieces.draw_piece(pen, piece, lure) }
}

fn is_in_focus(picture: Picture, watcher: Int) -> Bool {
  picture.viewer is none or picture.viewer == watcher
}

fn draw_routes(pen: Pen, picture: Picture) {
  for i, watcher in picture.layout.watchers {
    pen.global_alpha = if is_in_focus(picture, i) { 1.0 } else { out_of_focus }
    routes.draw_route(pen, watcher, picture.survey.reports[i], cast.fish(i).hue)
  }

  pen.global_alpha = 1.0
}

fn draw_watchers(pen: Pen, picture: Picture) {
  stage = picture.layout.stage()
  lure = Vec.at(stage.lure)
  for i, report in picture.survey.reports {
    eye = picture.swims[i].place()
    fish = Figure {
      eye,
      heading: picture.swims[i].heading(lure),
      hue: cast.fish(i).hue,
      verdict: report.verdict,
    }

    pen.global_alpha = if is_in_focus(picture, i) { 1.0 } else { out_of_focus }
    if is_in_focus(picture, i) {
      shadows.draw_sight_line(pen, eye, report, stage, picture.time)
    }

    watchers.draw_fish(pen, fish, picture.time)
    watchers.draw_thought(pen, fish, picture.camera)
    routes.draw_mark(pen, picture.layout.watchers[i], report)
  }

  pen.global_alpha = 1.0
}

fn draw_feast(pen: Pen, picture: Picture, seconds: F64) {
  lure = Vec.at(picture.layout.her.lure())
  for i, place in picture.swims.map(Swim.place) {
    heading = (lure - place).angle()
    if seconds < feast.jaws_shut {
      eye = feast.drifted(place, lure, seconds)
      fish = Figure { eye, heading, hue: cast.fish(i).hue, verdict: :fooled }
      watchers.draw_fish(pen, fish, picture.time)
      watchers.draw_thought(pen, fish, picture.camera)
    } else {
      jaws.draw_bones(pen, lure, heading, seconds - feast.jaws_shut)
    }
  }

  if not picture.is_calm { jaws.draw_jaws(pen, feast.bite(seconds), picture.camera) }
}

fn look_through(pen: Pen, camera: Camera, pixel_ratio: F64) {
  pen.line_cap = :round
  pen.line_join = :round
  pen.scale(camera.scale * pixel_ratio, camera.scale * pixel_ratio)
  if camera.is_sideways {
    pen.translate(sea_height, 0)
    pen.rotate(pi / 2.0)
  }
}
