// Opening, winning and starting over a scene, which each touch several parts of the page's state.
import ./attempt
import ./feasting
import ./game/numbering { SceneNumber }
import ./hints
import ./saves
import ./swimmers
import ./viewer

task record_each_win {
  run while attempt.is_won

  step_back()
  saves.save_win(attempt.state)
}

pub fn open(scene_number: SceneNumber) {
  step_back()
  saves.save_current(scene_number)
  if scene_number == attempt.number and not attempt.is_won { return }
  attempt.take_up(scene_number)
  swimmers.set_out()
  feasting.reset()
  hints.put_away()
}

// Leaves nothing chosen, and shows the sea from above.
pub fn step_back() {
  attempt.choose(none)
  viewer.show_everything()
}

pub fn start_over() {
  if attempt.is_won { open(attempt.number) } else { attempt.start_over() }
}
