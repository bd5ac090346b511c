import ../rules/angler { Angler }
import ../rules/layout { Layout }
import ../rules/shape { Pose }

// A puzzle. `answer` is one of the many ways to win it, and is what the hints show.
pub data Scene { title: Text, advice: Text, start: Layout, answer: Answer }

// `poses` has one for each piece that moves. Those come first in a layout.
pub data Answer { her: Angler, poses: List<Pose> }

pub fn Scene.solved(self) -> Layout {
  var layout = Layout { ..@start, her: @answer.her }
  for i, pose in @answer.poses { layout.pieces[i].pose = pose }
  layout
}

// The first hint places her, and each of the others places a piece.
pub fn Scene.hint_count(self) -> Int { 1 + @answer.poses.size }

// As much of the answer as this many hints give away.
pub fn Scene.hinted(self, count: Int) -> Layout? {
  claim (result is none) == (count <= 0)
  claim if result is some(hint) {
    hint.her == @solved().her
      and hint.pieces == @solved().pieces[..min(count - 1, @solved().pieces.size)]
  }

  if count <= 0 { return none }
  var layout = @solved()
  layout.pieces.truncate(count - 1)
  layout
}
