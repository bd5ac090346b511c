// What the page knows about the game in progress.
import ./attempt
import ./game/feast
import ./game/numbering { SceneNumber }
import ./game/swim { Swim }
import ./rules/geometry { Point }
import ./rules/verdict
import ./rules/watcher { Watcher }
import ./saves
import ./sound

pub var swims = swim.setting_out(attempt.layout.watchers)

// The watcher whose eyes the player has borrowed.
pub var viewer: Int? = none

// Whether the player is holding that watcher at one spot of its route.
var is_holding = false
pub var feast_seconds = 0.0
pub var hints_shown = 0

live stage = attempt.layout.stage()

// The spots whose glimpses of her are marked. From above, a swimmer has its ends and its worst
// spot.
live eyes: List<Point> = if @viewer is some(i) {
  [@swims[i].eye()]
} else {
  ends = attempt.layout.watchers.flat_map(Watcher.ends)
  ends + attempt.survey.reports.map(it => it.eye).filter(eye => not ends.has(eye))
}

pub live glimpses = @eyes.flat_map(eye => verdict.glimpses(eye, @stage))

pub live viewed_swimmer: Swim? = if @viewer is some(i) and @swims[i].watcher.swims() {
  @swims[i]
} else {
  none
}

pub live hint = attempt.scene.hinted(if attempt.is_won { 0 } else { @hints_shown })
pub live is_feast_over = attempt.is_won and @feast_seconds >= feast.ends

task hold_feast {
  run while attempt.is_won

  step_back()
  saves.save_win(attempt.state)
  began = await Window.next_frame()
  loop {
    now = await Window.next_frame()
    @feast_seconds = (now - began) / 1000.0
  }
}

task gulp {
  run while @feast_seconds >= feast.jaws_shut

  sound.gulp()
}

var fooled_before = 0

task chime_for_each_fooled {
  restart on attempt.survey.fooled

  if attempt.survey.fooled > @fooled_before { sound.chime(attempt.survey.fooled) }
  @fooled_before = attempt.survey.fooled
}

pub fn open(scene_number: SceneNumber) {
  step_back()
  saves.save_current(scene_number)
  if scene_number == attempt.number and not attempt.is_won { return }
  attempt.take_up(scene_number)
  @swims = swim.setting_out(attempt.layout.watchers)
  @feast_seconds = 0.0
  @hints_shown = 0
}

// Once the scene is won, each swimmer leaves its route from wherever it had got to.
pub fn let_swim(seconds: F64) {
  // Every verdict, and the win, follows from the attempt, which only these two change.
  claim attempt.make_move never called and attempt.take_up never called

  if attempt.is_won { return }
  for i in 0..@swims.size {
    if not (@is_holding and @viewer == i) { @swims[i].glide(seconds) }
  }
}

// Holds the swimmer whose view is shown, this many steps along its route.
pub fn hold_at(step: Int) {
  claim attempt.make_move never called and attempt.take_up never called

  i = @viewer else return
  if not @swims[i].watcher.swims() { return }
  @swims[i].put_at(step)
  @is_holding = true
}

pub fn hold_further(steps: Int) {
  if @viewed_swimmer is some(fish) { hold_at(fish.step() + steps) }
}

fn see_as(watcher: Int?) {
  @viewer = watcher
  @is_holding = false
}

pub fn toggle_viewer(watcher: Int) {
  see_as(if @viewer == watcher { none } else { watcher })
}

pub fn view_next() {
  next = (@viewer else -1) + 1
  see_as(if next < attempt.layout.watchers.size and not attempt.is_won { next } else { none })
}

pub fn step_back() {
  attempt.choose(none)
  see_as(none)
}

// After the last hint, this puts them all away.
pub fn next_hint() {
  claim attempt.make_move never called and attempt.take_up never called

  @hints_shown = (@hints_shown + 1) % (attempt.scene.hint_count() + 1)
}

pub fn start_over() {
  if attempt.is_won { open(attempt.number) } else { attempt.start_over() }
}
