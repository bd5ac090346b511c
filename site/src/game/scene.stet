import ../rules/angler { Angler }
import ../rules/layout { Layout }
import ../rules/moves { Thing }
import ../rules/shape { Pose }
import ../rules/snap { Outlines }

// A puzzle. `answer` is one of the many ways to win it, and is what the hints show.
pub data Scene { title: Text, advice: Text, start: Layout, answer: Answer }

// `poses` has one for each piece that moves. Those come first in a layout.
pub data Answer { her: Angler, poses: List<Pose> }

pub fn Scene.solved(self) -> Layout {
  var layout = Layout { ..@start, her: @answer.her }
  for i, pose in @answer.poses { layout.pieces[i].pose = pose }
  layout
}

// The first hint outlines her and her rod, and each of the others outlines one more piece.
pub fn Scene.hint_count(self) -> Int { 1 + @answer.poses.size }

// How many hints it takes to outline a thing.
pub spec fn hints_needed(thing: Thing) -> Int {
  :piece(i) = thing else return 1
  1 + (i + 1)  // One for her, and one for each piece up to this one, which are counted from 0.
}

pub spec fn Scene.all_outlines(self) -> Outlines {
  Outlines { her: @solved().her, pieces: @solved().pieces }
}

// As much of the answer as this many hints give away.
pub fn Scene.outlines(self, hints_shown: Int) -> Outlines? {
  claim (result is none) == (hints_shown <= 0)
  claim if result is some(shown) {
    shown.her == @solved().her
      and shown.pieces == @solved().pieces[..min(hints_shown - 1, @solved().pieces.size)]
  }

  if hints_shown <= 0 { return none }
  var layout = @solved()
  layout.pieces.truncate(hints_shown - 1)
  Outlines { her: layout.her, pieces: layout.pieces }
}
