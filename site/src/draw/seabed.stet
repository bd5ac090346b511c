// The sand below the game, and the specks that drift above it. Neither hides anything.
import browser
import ../rules/layout { sea_height, sea_width }
import ../rules/vec { Vec }
import ./ink { Pen, scatter }

const width = F64(sea_width)
const height = F64(sea_height)

pub fn draw_sand(pen: Pen) {
  water = pen.create_radial_gradient(width / 2.0, height * 0.4, 60, width / 2.0, height / 2.0, 780)
  water.add_color_stop(0, "#1f6273")
  water.add_color_stop(0.6, "#16475f")
  water.add_color_stop(1, "#0d2b48")
  pen.fill_style = water
  pen.fill_rect(0, 0, width, height)
  draw_ripples(pen, 0.0, "rgb(160 230 235 / 0.06)")
  draw_ripples(pen, 3.0, "rgb(0 12 30 / 0.12)")
  for i in 0..70 {
    ink.disc(pen, somewhere(i, 1), 0.8 + 1.8 * scatter(i, 3), "rgb(4 22 40 / 0.25)")
  }

  for i in 0..7 { draw_brittle_star(pen, somewhere(i, 21), i) }
}

pub fn draw_snow(pen: Pen, time: F64) {
  for i in 0..60 {
    nearness = scatter(i, 9)
    at = somewhere(i, 7) + Vec(-3.0, 7.0) * time * (0.4 + nearness)
    sway = 9.0 * (time * 0.4 + F64(i)).sin()
    wrapped = Vec((at.x + sway).floor_mod(width), at.y.floor_mod(height))
    ink.disc(pen, wrapped, 0.5 + 1.2 * nearness, "rgb(200 240 255 / 0.25)")
  }
}

fn somewhere(index: Int, salt: Int) -> Vec {
  Vec(width * scatter(index, salt), height * scatter(index, salt + 1))
}

fn draw_ripples(pen: Pen, drop: F64, color: Str) {
  pen.begin_path()
  for i in 0..70 {
    Vec { x, y } = somewhere(i, 4) + Vec(-40.0, drop)
    third = 18.0 + 34.0 * scatter(i, 6)
    pen.move_to(x, y)
    pen.bezier_curve_to(x + third, y - 16.0, x + 2.0 * third, y + 6.0, x + 3.0 * third, y - 12.0)
  }

  ink.stroke(pen, color, 2.5)
}

fn draw_brittle_star(pen: Pen, center: Vec, turn: Int) {
  pen.begin_path()
  for arm in 0..5 {
    angle = F64(turn) + F64(arm * 72).to_radians()
    curl = scatter(arm, turn) - 0.5
    (elbow, tip) = (center + Vec.toward(angle) * 9.0, center + Vec.toward(angle + curl) * 15.0)
    pen.move_to(center.x, center.y)
    pen.quadratic_curve_to(elbow.x, elbow.y, tip.x, tip.y)
  }

  ink.stroke(pen, "rgb(240 190 180 / 0.17)", 2.2)
}
