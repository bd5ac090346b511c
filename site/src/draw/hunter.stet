// The anglerfish. She's clipped to the outline that's judged, so what you see is what they can see.
import browser
import ../rules/angler { Angler }
import ../rules/vec { Vec }
import ./ink { Pen, scatter }

const lure_hue = 33

const hinge = Vec(4.0, 16.0)
const upper_lip = Vec(62.0, -17.0)
const lower_lip = Vec(77.0, 19.0)

pub fn draw_body(pen: Pen, her: Angler, time: F64) {
  shape = her.shape()
  pen.save()
  ink.outline(pen, shape)
  pen.clip()

  pen.save()
  pen.translate(her.pose.at.x, her.pose.at.y)
  pen.rotate(her.pose.radians())
  if her.is_mirrored() { pen.scale(1, -1) }
  draw_skin(pen)
  draw_fins(pen, time)
  draw_mouth(pen)
  draw_eye(pen, time)
  pen.restore()

  ink.outline(pen, shape)
  ink.stroke(pen, "rgb(214 170 230 / 0.6)", 2.5)
  pen.restore()
}

fn draw_skin(pen: Pen) {
  skin = pen.create_radial_gradient(26, -20, 4, 0, 0, 90)
  skin.add_color_stop(0, "#96659a")
  skin.add_color_stop(0.5, "#5c3a72")
  skin.add_color_stop(1, "#362556")
  pen.fill_style = skin
  pen.fill_rect(-100, -70, 200, 140)
  for i in 0..34 {
    at = Vec(80.0 * scatter(i, 1) - 45.0, 80.0 * scatter(i, 2) - 38.0)
    ink.disc(pen, at, 0.8 + 2.0 * scatter(i, 3), "rgb(30 12 50 / 0.3)")
  }
}

fn draw_fins(pen: Pen, time: F64) {
  ray = "rgb(220 170 235 / 0.45)"
  for y in -22..=28 by 10 { ink.line(pen, Vec(-52.0, 2.0), Vec(-88.0, F64(y)), ray, 1.2) }
  for tip in [Vec(-44.0, -39.0), Vec(-28.0, -50.0), Vec(-9.0, -55.0), Vec(-39.0, 41.0)] {
    ink.line(pen, tip, tip * 0.62, ray, 1.5)
  }

  shoulder = Vec(-10.0, 8.0)
  tips = List.filled_by(5, i => {
    shoulder + Vec.toward(2.3 + 0.24 * F64(i) + 0.2 * (time * 2.5).sin()) * F64(27 - 4 * (i % 2))
  })

  ink.polygon(pen, tips + [shoulder], "#845699")
  for tip in tips { ink.line(pen, shoulder, tip, ray, 1.0) }
}

fn draw_mouth(pen: Pen) {
  chin = Vec(34.0, 27.0)
  ink.polygon(pen, [hinge, upper_lip, Vec(95.0, -10.0), lower_lip, chin], "#240718")
  ink.stroke(pen, "#b4749f", 3.0)
  draw_teeth(pen, hinge.mix(upper_lip, 0.2), upper_lip, Vec(7.0, 20.0))
  draw_teeth(pen, chin - Vec(10.0, 1.0), lower_lip, Vec(-7.0, -22.0))
}

// The teeth grow longer toward the lip, where they reach as far as `longest`.
fn draw_teeth(pen: Pen, back: Vec, lip: Vec, longest: Vec) {
  for i, size in [0.35, 0.55, 0.45, 0.9, 0.6, 1.0] {
    (from, to) = (back.mix(lip, F64(i) / 6.0), back.mix(lip, (F64(i) + 0.7) / 6.0))
    ink.polygon(pen, [from, from.mix(to, 0.5) + longest * size, to], "#f6f0dc")
  }
}

fn draw_eye(pen: Pen, time: F64) {
  eye = Vec(29.0, -21.0)
  is_blinking = time.floor_mod(5.0) > 4.85
  ink.disc(pen, eye, 10.0, "#3a2149")
  if not is_blinking {
    ink.disc(pen, eye, 8.0, "#e4f3c8")
    ink.disc(pen, eye + Vec(2.5, 1.0 + (time * 0.7).sin()), 3.0, "#150a1e")
  }

  ink.line(pen, eye + Vec(-9.0, -10.0), eye + Vec(12.0, -4.0), "#3a2149", 5.0)
}

pub fn draw_rod(pen: Pen, her: Angler) {
  points = her.rod_points().map(Vec.at)
  for i in 1..points.size {
    ink.line(pen, points[i - 1], points[i], "#b994cc", 4.4 - F64(i) * 0.9)
  }

  for joint in points[1..points.size - 1] {
    ink.disc(pen, joint, 5.0, "#5c3a72")
    ink.stroke(pen, "#e0c5ee", 2.0)
  }
}

// Just a dashed outline of her and her rod.
pub fn draw_ghost(pen: Pen, her: Angler, color: Str) {
  ink.outline(pen, her.shape())
  ink.stroke(pen, color, 1.5, dash: 3.0)
  draw_ghost_rod(pen, her, color, 1.5, 3.0)
}

pub fn draw_ghost_rod(pen: Pen, her: Angler, color: Str, width: F64, dash: F64) {
  points = her.rod_points().map(Vec.at)
  for i in 1..points.size {
    ink.line(pen, points[i - 1], points[i], color, width, dash: dash)
    ink.ring(pen, points[i], if i == points.size - 1 { 9.0 } else { 4.0 }, color, 1.5)
  }
}

pub fn draw_lure(pen: Pen, at: Vec, time: F64) {
  pulse = (time * 2.2).sin()
  ink.glow(pen, at, 190.0 + 12.0 * pulse, lure_hue, 0.42)
  ink.glow(pen, at, 40.0 + 3.0 * pulse, lure_hue, 1.0)
  for i in 0..7 {
    orbit = Vec.toward(time * (0.3 + 0.4 * scatter(i, 1)) + F64(i)) * (16.0 + 16.0 * scatter(i, 2))
    ink.disc(pen, at + orbit, 1.1, "rgb(255 240 190 / 0.8)")
  }

  ink.disc(pen, at, 7.0, "#fffbe6")
}
