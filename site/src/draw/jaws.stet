// The last thing that the watchers see, and what's left of them afterward.
import browser
import math { pi, tau }
import ../rules/layout { sea_height, sea_width }
import ../rules/vec { Vec }
import ./camera { Camera }
import ./ink { Pen, scatter }

// Her face fills the canvas, and is drawn from its center, upright however the sea is turned.
pub fn draw_jaws(pen: Pen, bite: F64, camera: Camera) {
  if bite <= 0.0 { return }
  ink.wash(pen, "rgb(30 4 20 / {bite.to_fixed(3)})")
  pen.save()
  pen.translate(sea_width / 2, sea_height / 2)
  if camera.is_sideways { pen.rotate(-pi / 2.0) }
  gape = (1.0 - bite) * 900.0
  (upper, lower) = (-70.0 - gape, 150.0 + gape)
  draw_fangs(pen, upper, 1)
  draw_fangs(pen, lower, -1)
  draw_jaw(pen, upper, -1.0)
  draw_jaw(pen, lower, 1.0)
  for side in [-1.0, 1.0] { draw_eye(pen, Vec(235.0 * side, upper - 125.0), side) }
  pen.restore()
}

// A point on a lip, which turns down at the corners.
fn lip(x: F64, y: F64) -> Vec { Vec(x, y + x * x / 3200.0) }

fn draw_fangs(pen: Pen, y: F64, direction: Int) {
  for i in -8..=8 {
    x = F64(i * 84 + direction * 21)
    length = (130.0 + 85.0 * scatter(i, direction)) * F64(direction)
    tip = lip(x, y) + Vec(-x * 0.03, length)
    ink.polygon(pen, [lip(x - 24.0, y), tip, lip(x + 24.0, y)], "#f6f0dc")
    ink.polygon(pen, [lip(x + 8.0, y), tip, lip(x + 24.0, y)], "#c9bfae")
  }
}

fn draw_jaw(pen: Pen, y: F64, outward: F64) {
  edge = List.filled_by(41, i => lip(F64(i - 20) * 35.0, y))
  back = y + outward * 1200.0
  skin = pen.create_radial_gradient(0, y, 40, 0, y, 720)
  skin.add_color_stop(0, "#7a4d8a")
  skin.add_color_stop(1, "#140c2a")
  pen.fill_style = skin
  pen.begin_path()
  ink.add_polygon(pen, edge + [Vec(700.0, back), Vec(-700.0, back)])
  pen.fill()
  ink.stroke(pen, "#a5689a", 22.0)
  for i in 0..60 {
    at = lip(1200.0 * scatter(i, 1) - 600.0, y + outward * (40.0 + 450.0 * scatter(i, 2)))
    ink.disc(pen, at, 4.0 + 12.0 * scatter(i, 3), "rgb(30 12 50 / 0.25)")
  }
}

fn draw_eye(pen: Pen, at: Vec, side: F64) {
  ink.disc(pen, at, 72.0, "#2c1a3d")
  ink.disc(pen, at, 60.0, "#e4f3c8")
  ink.disc(pen, at + Vec(-14.0 * side, 14.0), 19.0, "#150a1e")
  ink.line(pen, at + Vec(-78.0 * side, -24.0), at + Vec(64.0 * side, -76.0), "#2c1a3d", 40.0)
}

// The bones spread out from the lure, back the way that their owner came.
pub fn draw_bones(pen: Pen, lure: Vec, heading: F64, seconds: F64) {
  bone = "#dfe9ee"
  at = lure - Vec.toward(heading) * (70.0 - 44.0 * (-seconds / 2.0).exp())
  pen.save()
  pen.translate(at.x, at.y)
  pen.rotate(heading)
  ink.line(pen, Vec(0.0, 0.0), Vec(-34.0, 0.0), bone, 2.0)
  for (x, y) in [(-12.0, 9.0), (-19.0, 8.0), (-26.0, 5.0)] {
    ink.line(pen, Vec(x, -y), Vec(x, y), bone, 2.0)
  }

  ink.polygon(pen, [Vec(-32.0, 0.0), Vec(-43.0, -8.0), Vec(-43.0, 8.0)], bone)
  pen.begin_path()
  pen.ellipse(-5, 0, 16, 10, 0, -tau / 4.0, tau / 4.0)
  ink.fill(pen, bone)
  ink.disc(pen, Vec(1.0, -2.0), 2.8, "#101828")
  pen.restore()
}
