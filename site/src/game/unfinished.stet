// How the player left each scene that they've begun and not yet won.
import json { Json }
import ../rules/layout { Layout }
import ./numbering { SceneNumber }
import ./play { Play }

pub type Unfinished { layouts: Map<SceneNumber, Layout> = Map() }
pub Unfinished is Json

pub fn Unfinished.new() -> Unfinished { Unfinished {} }

// A scene that's won is forgotten, so that playing it again begins from its start.
pub fn Unfinished.record(edit self, attempt: Play) {
  claim @layouts.get(attempt.number)
    == if attempt.is_won() { none } else { some(attempt.resting_layout()) }
  claim every other: SceneNumber {
    other == attempt.number or @layouts.get(other) == (old @layouts).get(other)
  }

  if attempt.is_won() {
    _ = @layouts.swap_remove(attempt.number)
  } else {
    @layouts[attempt.number] = attempt.resting_layout()
  }
}

pub fn Unfinished.resume(self, number: SceneNumber) -> Play {
  claim result.number == number and not result.is_won()

  // Nothing that the player could have arranged is refused when they come back to it.
  claim every left: Play {
    if left.number == number and left.drag is none and not left.is_won() {
      if @layouts.get(number) == left.layout { result.layout == left.layout }
    }
  }

  var attempt = Play(number)
  if @layouts.get(number) is some(saved) { attempt.restore(saved) }
  attempt
}
