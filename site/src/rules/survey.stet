// What each watcher makes of a stage from its whole route, and when a scene is won.
import ./geometry { Point }
import ./near_side
import ./recent_walls { RecentWalls }
import ./sight { as_edge_point, can_see, is_in_view }
import ./verdict { Stage, Verdict, is_concealed, is_right, outline_of, sees_only_the_light }
import ./watcher { Watcher }

// What one spot shows. A watcher goes by the gravest on its route.
pub table Outlook | gravity: Int {
  only_light      | 0
  no_light        | 1
  her             | 2
}

// The spots from `first` to `last` steps along a route, which all show the same.
pub data Stretch { first: Size, last: Size, outlook: Outlook }

// The verdict is from `spot`, which is in the middle of the worst stretch.
pub data Report { verdict: Verdict, spot: Point, stretches: List<Stretch> }

// Whether any of the route is fine.
pub fn Report.is_ever_fooled(self) -> Bool { @stretches.any(it => it.outlook is :only_light) }

pub spec fn is_fooled(watcher: Watcher, stage: Stage) -> Bool {
  every spot in watcher.spots() { sees_only_the_light(spot, stage) }
}

spec fn is_shown(outlook: Outlook, spot: Point, stage: Stage) -> Bool {
  match outlook {
    :only_light => sees_only_the_light(spot, stage)
    :no_light => is_concealed(spot, stage) and not sees_only_the_light(spot, stage)
    :her => not is_concealed(spot, stage)
  }
}

// Every spot is in a stretch, and shows what that stretch says.
spec fn is_well_divided(stretches: [Stretch], spots: [Point], stage: Stage) -> Bool {
  every step, spot in spots {
    (any it in stretches { it.first <= step <= it.last }) and every it in stretches {
      if it.first <= step <= it.last { is_shown(it.outlook, spot, stage) }
    }
  }
}

pub spec fn is_true_report(report: Report, watcher: Watcher, stage: Stage) -> Bool {
  spots = watcher.spots()
  (report.verdict is :fooled) == is_fooled(watcher, stage)
    and (report.verdict is :alarmed(_)) == (any spot in spots { not is_concealed(spot, stage) })
    and report.is_ever_fooled() == (any spot in spots { sees_only_the_light(spot, stage) })
    and is_well_divided(report.stretches, spots, stage)
    and spots.has(report.spot)
    and is_right(report.verdict, report.spot, stage)
}

pub fn report(watcher: Watcher, stage: Stage) -> Report {
  claim is_true_report(result, watcher, stage)

  // Nobody is fooled by a light that's behind her for any part of the way.
  claim every spot in watcher.spots() {
    if result.verdict is :fooled {
      is_in_view(spot, as_edge_point(stage.lure), outline_of(stage))
    }
  } by {
    near_side.what_is_in_front_shows(spot, stage.lure, outline_of(stage), stage.walls)
  }

  spots = watcher.spots()
  outlooks = outlooks_from(spots, stage)
  stretches = stretches_of(outlooks)
  worst = stretches.max_by(it => (it.outlook.gravity, it.last - it.first))
    else panic("every route has a spot")

  middle = (worst.first + worst.last) / 2
  prove outlooks[middle] == worst.outlook
  prove every outlook in outlooks { outlook.gravity <= worst.outlook.gravity }
  prove every it in stretches { is_shown(it.outlook, spots[it.first], stage) }
  prove is_well_divided(stretches, spots, stage)
  Report { verdict: verdict.judge(spots[middle], stage), spot: spots[middle], stretches }
}

fn outlooks_from(spots: [Point], stage: Stage) -> List<Outlook> {
  claim result.size == spots.size
  claim every i, spot in spots { is_shown(result[i], spot, stage) }

  var outlooks = List<Outlook>(), recent = RecentWalls(stage)
  for spot in spots {
    outlooks.push(
      if not recent.conceal(spot, stage) {
        :her
      } else if can_see(spot, stage.lure, stage.walls) {
        :only_light
      } else {
        :no_light
      }
    )
  }

  outlooks
}

fn stretches_of(outlooks: [Outlook]) -> List<Stretch> {
  claim every it in result { it.first <= it.last < outlooks.size }
  claim every it in result {
    every step in it.first..=it.last { outlooks[step] == it.outlook }
  }

  claim every step in 0..outlooks.size {
    any it in result { it.first <= step <= it.last }
  }

  var stretches = List<Stretch>(), first = 0
  for last, outlook in outlooks {
    invariant first <= last and (last < outlooks.size or first == last)
    invariant every step in 0..first {
      any it in stretches { it.first <= step <= it.last }
    }

    if outlooks.get(last + 1) == outlook { continue }
    stretches.push(Stretch { first, last, outlook })
    first = last + 1
  }

  stretches
}

// What all the watchers make of a stage.
pub data Survey { reports: List<Report>, fooled: Int, is_won: Bool }

pub fn Survey.new(watchers: [Watcher], stage: Stage) -> Survey {
  claim result.reports.size == watchers.size
  claim every i, fish in watchers { is_true_report(result.reports[i], fish, stage) }
  claim result.fooled == result.reports.count(it => it.verdict is :fooled)
  claim result.is_won == (result.fooled == watchers.size)

  // Nobody is eaten who could have seen her, and nobody is denied a win that they've earned.
  claim result.is_won == every fish in watchers { is_fooled(fish, stage) }

  reports = watchers.map(fish => report(fish, stage))
  fooled = reports.count(it => it.verdict is :fooled)
  Survey { reports, fooled, is_won: fooled == watchers.size }
}

// Most layouts fail at the end of some route, which is far quicker to find than a whole survey.
pub fn is_won(watchers: [Watcher], stage: Stage) -> Bool {
  claim result == every fish in watchers { is_fooled(fish, stage) }

  watchers.all(fish => outlooks_from(fish.ends(), stage).all(outlook => outlook is :only_light))
    and Survey(watchers, stage).is_won
}
