// The wedges of blocked view, and the sight lines that get past them.
import browser
import ../game/cast
import ../rules/geometry { Segment }
import ../rules/layout { Layout }
import ../rules/shape { Shape }
import ../rules/sight
import ../rules/survey { Report }
import ../rules/vec { Vec }
import ../rules/verdict { Glimpse, Stage }
import ./ink { Pen }
import ./seabed
import ./watchers { alarm_color, unaware_color }

// A wedge this long leaves the sea, wherever it starts.
const wedge_length = 4000.0

fn beyond(eye: Vec, corner: Vec) -> Vec { eye + (corner - eye).with_length(wedge_length) }

// Makes all that's hidden from the eye the path. Only the walls that face it are needed, and their
// wedges all wind the same way, so they fill as one shape.
fn outline_hidden(pen: Pen, eye: Vec, walls: [Segment]) {
  pen.begin_path()
  for wall in walls {
    (from, to) = (Vec.at(wall.from), Vec.at(wall.to))
    if eye.side(from, to) >= 0.0 { continue }
    ink.add_polygon(pen, [from, to, beyond(eye, to), beyond(eye, from)])
  }
}

// The sand and all of its shadows. `eyes` has where each watcher is just now, so a swimmer's own
// wedges sweep about. `fans` has what the swimmers glimpse between their ends.
pub fn draw_water(pen: Pen, layout: Layout, eyes: [Vec], fans: [List<Vec>]) {
  (shapes, walls) = (layout.shapes(), layout.stage().walls)
  opacity = 0.55 / F64(eyes.size).sqrt()
  draw_wedges(pen, eyes, walls, opacity)

  // What's hidden from everyone is darkest, since that's where she has to be.
  pen.save()
  for end in layout.watchers.flat_map(watcher => watcher.ends()) {
    outline_hidden(pen, Vec.at(end), walls)
    pen.clip()
  }

  ink.wash(pen, "rgb(2 5 16 / 0.66)")
  pen.restore()

  // A canvas can't clip to the outside of shapes that overlap, so these are painted afresh.
  if not fans.is_empty() {
    pen.save()
    pen.begin_path()
    for fan in fans { ink.add_polygon(pen, fan) }
    pen.clip()
    draw_wedges(pen, eyes, walls, opacity)
    pen.restore()
  }

  for i, eye in eyes {
    for shape in shapes {
      draw_borders(pen, eye, shape, "hsl({cast.fish(i).hue} 80% 70% / {opacity})")
    }
  }
}

fn draw_wedges(pen: Pen, eyes: [Vec], walls: [Segment], opacity: F64) {
  seabed.draw_sand(pen)
  for i, eye in eyes {
    outline_hidden(pen, eye, walls)
    ink.fill(pen, "hsl({cast.fish(i).hue} 70% 10% / {opacity})")
  }
}

pub fn black_out(pen: Pen, eye: Vec, walls: [Segment]) {
  outline_hidden(pen, eye, walls)
  ink.fill(pen, "#03060f")
}

// A shape's wedge is bordered by the rays that have all of the shape on one side.
fn draw_borders(pen: Pen, eye: Vec, shape: Shape, color: Str) {
  (first, last) = eye.outermost(shape.edges.map(edge => Vec.at(edge.from)))
  for corner in [first, last] { ink.line(pen, corner, beyond(eye, corner), color, 1.0) }
}

pub fn draw_sight_line(pen: Pen, eye: Vec, report: Report, stage: Stage, time: F64) {
  (marked, lure) = (Vec.at(report.spot), Vec.at(stage.lure))
  match report.verdict {
    :fooled => {
      pen.line_dash_offset = -18.0 * time
      ink.line(pen, eye, lure, "rgb(255 213 107 / 0.75)", 2.0, dash: 5.0)
      pen.line_dash_offset = 0
    }
    :alarmed(glimpse) => {
      exposed = Vec.along(glimpse.point.edge, glimpse.point.at.to_float())
      ink.line(pen, marked, exposed, alarm_color, 2.0)
      ink.glow(pen, exposed, 30.0, 355, 0.6)
      ink.ring(pen, exposed, 7.0 + 1.5 * (time * 5.0).sin(), alarm_color, 2.0)
    }
    :unaware => {
      stop = marked.mix(lure, sight.share_in_view(report.spot, stage.lure, stage.walls))
      ink.line(pen, marked, stop, "rgb(215 230 245 / 0.4)", 2.0)
      ink.disc(pen, stop, 4.0, unaware_color)
    }
  }
}

pub fn draw_exposure(pen: Pen, glimpses: [Glimpse]) {
  for glimpse in glimpses {
    from = Vec.along(glimpse.point.edge, glimpse.span.from.to_float())
    to = Vec.along(glimpse.point.edge, glimpse.span.to.to_float())
    ink.line(pen, from, to, alarm_color, 2.5)
  }
}
