import random
import ../game/cast { remark }
import ./angler { Angler }
import ./layout { Layout }
import ./plain
import ./scenery { Kind, Piece }
import ./shape { Pose }
import ./sight
import ./vec { Vec }

// She is as First Light starts. Pip's step 0 is at y = 270, and its step 200 at y = 470.
pub fn passing(pieces: List<Piece>) -> Layout {
  Layout {
    her: Angler { pose: Pose(330, 400, 0), rod: [275, 300, 350] },
    pieces,
    watchers: [Watcher(1000, 270, to: Point(1000, 470))],
  }
}

pub const good_slab = Piece(:slab, 540, 400, 90)

pub fn verdicts_of(layout: Layout) -> List<Verdict> {
  layout.survey().reports.map(it => it.verdict)
}

// Each stretch, by where it lies down the sea.
fn stretches_in(seen: Survey) -> List<(Int, Int, Outlook)> {
  seen.reports[0].stretches.map(it => (270 + it.first, 270 + it.last, it.outlook))
}

test "a swimmer that sees only the light all along its route is fooled, and counts once" {
  seen = passing([good_slab]).survey()
  expect stretches_in(seen) == [(270, 470, :only_light)]
  expect seen.reports.map(remark) == ["sees only the light"] and seen.fooled == 1 and seen.is_won
}

test "one stretch that sees her alarms a swimmer, whatever the others see" {
  seen = passing([Piece(:slab, 660, 400, 90)]).survey()
  expect stretches_in(seen) == [(270, 279, :her), (280, 410, :only_light), (411, 470, :no_light)]
  expect seen.reports.map(remark) == ["sees her spines!"] and seen.fooled == 0
  expect seen.reports[0].spot == Point(1000, 274)
}

test "a glimpse from a single spot alarms a swimmer" {
  seen = passing([Piece(:shard, 520, 438, 150), Piece(:jar, 470, 373, 105)]).survey()
  expect stretches_in(seen) == [(270, 297, :only_light), (298, 298, :her), (299, 470, :only_light)]
  expect seen.reports.map(remark) == ["sees her jaw!"] and not seen.is_won
  expect seen.reports[0].spot == Point(1000, 298)
}

test "a swimmer that misses the light between its ends loses outlook of it" {
  seen = passing([good_slab, Piece(:pebble, 800, 330, 0)]).survey()
  expect stretches_in(seen)
    == [(270, 342, :only_light), (343, 411, :no_light), (412, 470, :only_light)]
  expect seen.reports.map(remark) == ["loses sight of the light"] and seen.fooled == 0
  expect seen.reports[0].spot == Point(1000, 377)
}

test "that swimmer's view toward the lure stops at the near side of the pebble" {
  layout = passing([good_slab, Piece(:pebble, 800, 330, 0)])
  (spot, stage) = (layout.survey().reports[0].spot, layout.stage())
  stop = Vec.at(spot).mix(Vec.at(stage.lure), sight.share_in_view(spot, stage.lure, stage.walls))
  expect stop.x > 830.0 and plain.distance_to_any(stop, layout.pieces[1].shape().edges) < 1e-6
}

test "a swimmer that misses the light everywhere can't see it" {
  seen = passing([Piece(:reef, 600, 340, 90)]).survey()
  expect stretches_in(seen) == [(270, 470, :no_light)]
  expect seen.reports.map(remark) == ["can't see the light"]
}

// A heap of pieces lies between them, so that shadows join and part as the swimmer goes by.
fn heaped(seed: Int) -> Layout {
  var rng = random.new(seed)
  var layout = passing(rng.sample(Kind.all, 4).map(kind => {
    Piece(kind, rng.between(480, 720), rng.between(300, 520), rng.below(360))
  }))

  end = Vec(1000.0, 270.0) + Vec.toward(2.0 * rng.float()) * F64(rng.between(101, 200))
  layout.watchers = [Watcher(1000, 270, to: end.nearest_point())]
  layout
}

test "each stretch shows what a still watcher would see from each of its spots" (seed: Int) {
  layout = heaped(seed)
  (stage, spots) = (layout.stage(), layout.watchers[0].spots())
  stretches = layout.survey().reports[0].stretches
  outlooks = stretches.flat_map(it => List.filled(it.last - it.first + 1, it.outlook))
  expect outlooks == spots.map(spot => match verdict.judge(spot, stage) {
    :fooled => Outlook.only_light
    :unaware => :no_light
    :alarmed(_) => :her
  })
}

test "those routes often have several stretches" {
  expect List.filled_by(60, heaped).count(it => it.survey().reports[0].stretches.size > 1) > 15
}
