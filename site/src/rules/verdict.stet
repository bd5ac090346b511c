// The verdict from one spot of a route: whether an eye there is fooled or alarmed.
import ./geometry { Point, Segment, is_simple }
import ./near_side
import ./sight { EdgePoint, as_edge_point, blocks, is_in_plain_view, is_in_view }
import ./spans { Fraction, Gap, Span, is_in_gap, is_in_shadow, is_on_edge }

// When a watcher can see several parts, `fright` weighs which one it notices.
pub table Part | fright: F64 {
  teeth        | 3.0
  jaw          | 1.5
  brow         | 1.0
  spines       | 1.0
  tail         | 1.0
  belly        | 1.0
}

pub data BodyEdge { edge: Segment, part: Part }

// All that there is to look at. The walls are the edges of the scenery.
pub data Stage { walls: List<Segment>, body: List<BodyEdge>, lure: Point }

// A span of her outline that a watcher can see. The sight line runs to `point`, in its middle.
pub data Glimpse { part: Part, point: EdgePoint, span: Span }

// A watcher that's unaware sees nothing of her, and no light either.
pub type Verdict = fooled | unaware | alarmed(Glimpse)

pub spec fn is_concealed(eye: Point, stage: Stage) -> Bool {
  every skin in stage.body {
    every at: Fraction {
      if is_on_edge(at) {
        not is_in_view(eye, EdgePoint { edge: skin.edge, at }, stage.walls)
      }
    }
  }
}

pub spec fn sees_only_the_light(eye: Point, stage: Stage) -> Bool {
  is_in_view(eye, as_edge_point(stage.lure), stage.walls) and is_concealed(eye, stage)
}

pub spec fn outline_of(stage: Stage) -> [Segment] { stage.body.map(skin => skin.edge) }

// The point is on the part that's named, and no scenery is in the way.
pub spec fn is_uncovered(eye: Point, stage: Stage, glimpse: Glimpse) -> Bool {
  stage.body.has(BodyEdge { edge: glimpse.point.edge, part: glimpse.part })
    and is_on_edge(glimpse.point.at)
    and is_in_view(eye, glimpse.point, stage.walls)
}

// Nor is any other part of her.
pub spec fn is_sight_line(eye: Point, stage: Stage, glimpse: Glimpse) -> Bool {
  is_uncovered(eye, stage, glimpse)
    and is_in_plain_view(eye, glimpse.point, outline_of(stage), stage.walls)
}

pub fn judge(eye: Point, stage: Stage) -> Verdict {
  claim (result is :fooled) == sees_only_the_light(eye, stage)
  claim (result is :alarmed(_)) == not is_concealed(eye, stage)
  claim if result is :alarmed(alarm) { is_uncovered(eye, stage, alarm) }
  claim if result is :alarmed(alarm) and is_simple(outline_of(stage)) {
    is_sight_line(eye, stage, alarm)
  }

  // Nobody is fooled by a light that's behind her.
  claim if result is :fooled {
    is_in_view(eye, as_edge_point(stage.lure), outline_of(stage))
  }

  if first_exposed(eye, stage) is some(exposed) {
    // That one may be on her far side, so point to the plainest part that faces the watcher.
    facing = glimpses(eye, stage)
    proof something_faces_the_eye(eye, stage, exposed, facing)
    return :alarmed(facing.max_by(prominence) else exposed)
  }

  proof near_side.what_is_in_front_shows(eye, stage.lure, outline_of(stage), stage.walls)
  if sight.can_see(eye, stage.lure, stage.walls) { :fooled } else { :unaware }
}

proof fn something_faces_the_eye(eye: Point, stage: Stage, exposed: Glimpse, facing: [Glimpse]) {
  require is_uncovered(eye, stage, exposed)
  require every skin in stage.body { is_all_marked(skin.edge, eye, stage, facing) }
  claim if is_simple(outline_of(stage)) { not facing.is_empty() }

  if is_simple(outline_of(stage)) {
    spec point = near_side.plain_point(eye, exposed.point, outline_of(stage), stage.walls)
    prove is_all_marked(point.edge, eye, stage, facing)
  }
}

// Any span of her that the scenery leaves uncovered.
fn first_exposed(eye: Point, stage: Stage) -> Glimpse? {
  claim (result is none) == is_concealed(eye, stage)
  claim if result is some(glimpse) { is_uncovered(eye, stage, glimpse) }

  for skin in stage.body {
    if sight.visible_parts(eye, skin.edge, stage.walls).first() is some(gap) {
      return glimpse_through(gap, skin)
    }
  }

  none
}

// Every point of the edge that's in plain view is in one of the marked spans.
spec fn is_all_marked(edge: Segment, eye: Point, stage: Stage, marks: [Glimpse]) -> Bool {
  every at: Fraction {
    if is_in_plain_view(eye, EdgePoint { edge, at }, outline_of(stage), stage.walls) {
      any mark in marks { mark.point.edge == edge and is_in_shadow(at, mark.span) }
    }
  }
}

// The spans that are hidden neither by the scenery nor by the rest of her.
pub fn glimpses(eye: Point, stage: Stage) -> List<Glimpse> {
  claim every glimpse in result { is_sight_line(eye, stage, glimpse) }
  claim every skin in stage.body { is_all_marked(skin.edge, eye, stage, result) }

  var found = List<Glimpse>()
  for skin in stage.body { found.append(glimpses_of(skin, eye, stage)) }

  found
}

fn glimpses_of(skin: BodyEdge, eye: Point, stage: Stage) -> List<Glimpse> {
  proved require stage.body.has(skin)
  claim every glimpse in result { is_sight_line(eye, stage, glimpse) }
  claim is_all_marked(skin.edge, eye, stage, result)

  gaps = sight.visible_parts(eye, skin.edge, all_that_could_hide(skin.edge, stage))
  prove outline_of(stage).has(skin.edge)
  prove every gap in gaps {
    every at: Fraction {
      if is_on_edge(at) and is_in_gap(at, gap.span) {
        is_in_plain_view(eye, EdgePoint { edge: skin.edge, at }, outline_of(stage), stage.walls)
      }
    }
  }

  gaps.map(gap => glimpse_through(gap, skin))
}

fn all_that_could_hide(edge: Segment, stage: Stage) -> List<Segment> {
  claim every wall: Segment {
    result.has(wall) == (stage.walls.has(wall) or (wall != edge and outline_of(stage).has(wall)))
  }

  stage.walls + stage.body.map(skin => skin.edge).filter(other => other != edge)
}

fn glimpse_through(gap: Gap, skin: BodyEdge) -> Glimpse {
  Glimpse {
    part: skin.part,
    point: EdgePoint { edge: skin.edge, at: gap.middle() },
    span: gap.on_edge(),
  }
}

fn prominence(glimpse: Glimpse) -> F64 {
  share = glimpse.span.to.to_float() - glimpse.span.from.to_float()
  share * glimpse.point.edge.length() * glimpse.part.fright
}

pub spec fn is_right(verdict: Verdict, eye: Point, stage: Stage) -> Bool {
  match verdict {
    :fooled => sees_only_the_light(eye, stage)
      and is_in_view(eye, as_edge_point(stage.lure), outline_of(stage))
    :unaware => is_concealed(eye, stage) and not sees_only_the_light(eye, stage)
    :alarmed(alarm) => is_uncovered(eye, stage, alarm)
      and if is_simple(outline_of(stage)) { is_sight_line(eye, stage, alarm) }
  }
}
