// The little fish. Each one's eye is drawn at just the point that it watches from.
import browser
import math { pi, tau }
import ../rules/vec { Vec }
import ../rules/verdict { Verdict }
import ./camera { Camera }
import ./ink { Pen }

pub const alarm_color = "#ff5d6c"
pub const fooled_color = "#ffd56b"
pub const unaware_color = "#b4c8d8"

pub data Figure { eye: Vec, heading: F64, hue: Int, verdict: Verdict }

pub fn draw_fish(pen: Pen, fish: Figure, time: F64) {
  haste = if fish.verdict is :alarmed(_) { 11.0 } else { 4.0 }
  wag = (time * haste + F64(fish.hue)).sin()
  ink.glow(pen, fish.eye, 80.0, fish.hue, 0.25)
  pen.save()
  pen.translate(fish.eye.x, fish.eye.y)
  pen.rotate(fish.heading + 0.04 * wag)
  if fish.heading.cos() < 0.0 { pen.scale(1, -1) }
  draw_body(pen, fish.hue, wag)
  draw_face(pen, fish.verdict)
  pen.restore()
}

fn draw_body(pen: Pen, hue: Int, wag: F64) {
  fin = "hsl({hue} 60% 50%)"
  flick = Vec(0.0, 4.0 * wag)
  tail = [
    Vec(-28.0, 2.0),
    Vec(-49.0, -10.0) + flick,
    Vec(-43.0, 2.0) + flick,
    Vec(-49.0, 14.0) + flick,
  ]
  ink.polygon(pen, tail, fin)
  ink.polygon(pen, [Vec(-4.0, -9.0), Vec(-21.0, -19.0), Vec(-22.0, 20.0), Vec(-10.0, 12.0)], fin)
  pen.begin_path()
  pen.ellipse(-10, 2, 23, 13, 0, 0, tau)
  ink.fill(pen, "hsl({hue} 75% 70%)")
  for x in [-14.0, -22.0] {
    ink.line(pen, Vec(x, -5.0), Vec(x, 9.0), "hsl({hue} 80% 86%)", 3.0)
  }
}

fn draw_face(pen: Pen, verdict: Verdict) {
  (eye, dark) = (Vec(0.0, 0.0), "#101828")
  match verdict {
    :fooled => {
      ink.disc(pen, eye, 6.5, "white")
      ink.disc(pen, eye, 5.2, dark)
      ink.disc(pen, Vec(1.6, -1.6), 2.2, "#ffe08a")
      ink.line(pen, Vec(4.0, 8.0), Vec(9.0, 8.5), dark, 1.4)
    }
    :unaware => {
      ink.disc(pen, eye, 5.5, "white")
      ink.disc(pen, Vec(0.0, 1.0), 2.6, dark)
      ink.line(pen, Vec(-5.0, -2.0), Vec(5.0, -2.0), dark, 2.0)
    }
    :alarmed(_) => {
      ink.disc(pen, eye, 7.5, "white")
      ink.disc(pen, eye, 1.9, dark)
      ink.disc(pen, Vec(8.0, 7.5), 2.3, dark)
    }
  }
}

// A thought bubble, which stays upright however the sea is turned.
pub fn draw_thought(pen: Pen, fish: Figure, camera: Camera) {
  (sign, color) = match fish.verdict {
    :fooled => ("♥\u{FE0E}", fooled_color)
    :unaware => ("?", unaware_color)
    :alarmed(_) => ("!", alarm_color)
  }

  pen.save()
  pen.translate(fish.eye.x, fish.eye.y)
  if camera.is_sideways { pen.rotate(-pi / 2.0) }
  ink.disc(pen, Vec(13.0, -19.0), 2.5, color)
  ink.disc(pen, Vec(24.0, -34.0), 12.0, color)
  pen.fill_style = "#101828"
  pen.font = "bold 18px sans-serif"
  pen.text_align = :center
  pen.fill_text(sign, 24, -28)
  pen.restore()
}
