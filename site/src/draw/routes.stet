// A swimmer's route, which shows what it sees from each stretch by pattern as well as by color.
import browser
import ../rules/survey { Report, Stretch }
import ../rules/vec { Vec }
import ../rules/watcher { Watcher }
import ./ink { Pen }
import ./watchers { alarm_color, fooled_color, unaware_color }

// A rung reaches past the nose of a fish that rests on it.
const rung_reach = 17.0

pub fn draw_route(pen: Pen, watcher: Watcher, report: Report, hue: Int) {
  if not watcher.swims() { return }
  route = watcher.route()
  ink.line(pen, Vec.at(route.from), Vec.at(route.to), "hsl({hue} 70% 60% / 0.22)", 16.0)

  // The gravest go on top, so that even one spot that sees her shows.
  for stretch in report.stretches.sorted_by(it => it.outlook.gravity) {
    draw_stretch(pen, watcher, stretch)
  }
}

fn draw_stretch(pen: Pen, watcher: Watcher, stretch: Stretch) {
  (route, steps) = (watcher.route(), F64(watcher.steps()))
  from = Vec.along(route, F64(stretch.first) / steps)
  to = Vec.along(route, F64(stretch.last) / steps)
  match stretch.outlook {
    :only_light => ink.line(pen, from, to, fooled_color, 3.5)
    :no_light => for at in spaced(from, to, 11.0) { ink.disc(pen, at, 3.0, unaware_color) }
    :her => {
      ahead = (Vec.at(route.to) - Vec.at(route.from)).with_length(rung_reach)
      aside = Vec(-ahead.y, ahead.x)
      for at in spaced(from, to, 8.0) { ink.line(pen, at - aside, at + aside, alarm_color, 2.5) }
    }
  }
}

// Points from one end to the other, about this far apart. There's always at least one.
fn spaced(from: Vec, to: Vec, spacing: F64) -> List<Vec> {
  gaps = (from.distance(to) / spacing).round().to_int_clamped(0, 400)
  if gaps == 0 { return [from.mix(to, 0.5)] }
  List.filled_by(gaps + 1, i => from.mix(to, F64(i) / F64(gaps)))
}

// Rings the spot that a swimmer's line starts from, since the fish is mostly somewhere else.
pub fn draw_mark(pen: Pen, watcher: Watcher, report: Report) {
  if not watcher.swims() or report.verdict is :fooled { return }
  color = if report.verdict is :alarmed(_) { alarm_color } else { unaware_color }
  ink.ring(pen, Vec.at(report.spot), 11.0, color, 2.5)
}
