// Seeing as one watcher does.
import ./attempt
import ./rules/geometry { Point }
import ./rules/verdict
import ./rules/watcher { Watcher }
import ./swimmers

// The watcher whose eyes the player has borrowed.
pub var watcher: Int? = none

// That same watcher, if it's a swimmer. It's the only one that the player can hold.
pub live swimmer: Int? = if @watcher is some(i) and attempt.layout.watchers[i].swims() {
  i
} else {
  none
}

live stage = attempt.layout.stage()

// The spots whose glimpses of her are marked. From above, a swimmer has its ends and its worst
// spot.
live marking_spots: List<Point> = if @watcher is some(i) {
  [swimmers.swims[i].spot()]
} else {
  ends = attempt.layout.watchers.flat_map(Watcher.ends)
  ends + attempt.survey.reports.map(it => it.spot).filter(spot => not ends.has(spot))
}

pub live glimpses = @marking_spots.flat_map(spot => verdict.glimpses(spot, @stage))

fn see_as(next: Int?) {
  @watcher = next
  swimmers.let_go()
}

pub fn toggle(clicked: Int) {
  see_as(if @watcher == clicked { none } else { clicked })
}

pub fn see_as_next() {
  next = (@watcher else -1) + 1
  see_as(if next < attempt.layout.watchers.size and not attempt.is_won { next } else { none })
}

pub fn show_everything() { see_as(none) }
