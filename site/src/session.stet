// What the page knows about the game in progress.
import ./attempt
import ./game/feast
import ./game/numbering { SceneNumber }
import ./saves
import ./sound
import ./swimmers
import ./viewer

pub var feast_seconds = 0.0
pub var hints_shown = 0

pub live hint = attempt.scene.hinted(if attempt.is_won { 0 } else { @hints_shown })
pub live is_feast_over = attempt.is_won and @feast_seconds >= feast.ends

task hold_feast {
  run while attempt.is_won

  step_back()
  saves.save_win(attempt.state)
  began = await Window.next_frame()
  loop {
    now = await Window.next_frame()
    @feast_seconds = (now - began) / 1000.0
  }
}

task gulp {
  run while @feast_seconds >= feast.jaws_shut

  sound.gulp()
}

var fooled_before = 0

task chime_for_each_fooled {
  restart on attempt.survey.fooled

  if attempt.survey.fooled > @fooled_before { sound.chime(attempt.survey.fooled) }
  @fooled_before = attempt.survey.fooled
}

pub fn open(scene_number: SceneNumber) {
  step_back()
  saves.save_current(scene_number)
  if scene_number == attempt.number and not attempt.is_won { return }
  attempt.take_up(scene_number)
  swimmers.set_out()
  @feast_seconds = 0.0
  @hints_shown = 0
}

pub fn step_back() {
  attempt.choose(none)
  viewer.show_everything()
}

// After the last hint, this puts them all away.
pub fn next_hint() {
  claim attempt.make_move never called and attempt.take_up never called

  @hints_shown = (@hints_shown + 1) % (attempt.scene.hint_count() + 1)
}

pub fn start_over() {
  if attempt.is_won { open(attempt.number) } else { attempt.start_over() }
}
