// What the page knows about the game in progress.
import storage
import ./game/feast
import ./game/numbering { SceneNumber }
import ./game/play { Play }
import ./game/progress { Progress }
import ./game/swim { Swim }
import ./game/targets { Target }
import ./game/unfinished { Unfinished }
import ./rules/geometry { Point }
import ./rules/moves { Thing }
import ./rules/vec { Vec }
import ./rules/verdict
import ./rules/watcher { Watcher }
import ./sound

live saved = storage.slot("progress", Progress())
pub live so_far = @saved.value

// These have a slot of their own, so that a layout that can't be read costs nobody their wins.
live begun = storage.slot("unfinished", Unfinished())

// This is kept apart from what's saved, so that another tab can't change the scene in this one.
pub var attempt = @begun.value.resume(@so_far.current)
pub var swims = swim.setting_out(@attempt.layout.watchers)
pub var chosen: Thing? = none

// The watcher whose eyes the player has borrowed.
pub var viewer: Int? = none

// Whether the player is holding that watcher at one spot of its route.
var is_holding = false
pub var feast_seconds = 0.0
pub var hints_shown = 0

pub live number = @attempt.number
pub live scene = @attempt.scene
pub live layout = @attempt.layout
pub live survey = @layout.survey()
live stage = @layout.stage()

// The spots whose glimpses of her are marked. From above, a swimmer has its ends and its worst
// spot.
live eyes: List<Point> = if @viewer is some(i) {
  [@swims[i].eye()]
} else {
  ends = @layout.watchers.flat_map(Watcher.ends)
  ends + @survey.reports.map(it => it.eye).filter(eye => not ends.has(eye))
}

pub live glimpses = @eyes.flat_map(eye => verdict.glimpses(eye, @stage))

pub live viewed_swimmer: Swim? = if @viewer is some(i) and @swims[i].watcher.swims() {
  @swims[i]
} else {
  none
}

pub live is_won = @attempt.is_won()
pub live hint = @scene.hinted(if @is_won { 0 } else { @hints_shown })
pub live is_feast_over = @is_won and @feast_seconds >= feast.ends

fn save_win(won: Play) { @saved.change(it => it.record_win(won)) }
fn save_place(scene_number: SceneNumber) { @saved.change(it => it.current = scene_number) }
fn save_layout(changed: Play) { @begun.change(it => it.record(changed)) }

// Every move goes through here, so that it's saved as soon as it comes to rest.
fn make_move(move: pure fn(edit Play)) {
  before = @attempt.resting_layout()
  move(edit @attempt)
  if @attempt.resting_layout() != before { save_layout(@attempt) }
}

task hold_feast {
  run while @is_won

  step_back()
  save_win(@attempt)
  began = await Window.next_frame()
  loop {
    now = await Window.next_frame()
    @feast_seconds = (now - began) / 1000.0
  }
}

task gulp {
  run while @feast_seconds >= feast.jaws_shut

  sound.gulp()
}

var fooled_before = 0

task chime_for_each_fooled {
  restart on @survey.fooled

  if @survey.fooled > @fooled_before { sound.chime(@survey.fooled) }
  @fooled_before = @survey.fooled
}

pub fn open(scene_number: SceneNumber) {
  step_back()
  save_place(scene_number)
  if scene_number == @number and not @is_won { return }
  @attempt = @begun.value.resume(scene_number)
  @swims = swim.setting_out(@layout.watchers)
  @feast_seconds = 0.0
  @hints_shown = 0
}

// Once the scene is won, each swimmer leaves its route from wherever it had got to.
pub fn let_swim(seconds: F64) {
  // Every verdict, and the win, follows from the attempt, which only these two change.
  claim make_move never called and open never called

  if @is_won { return }
  for i in 0..@swims.size {
    if not (@is_holding and @viewer == i) { @swims[i].glide(seconds) }
  }
}

// Holds the swimmer whose view is shown, this many steps along its route.
pub fn hold_at(step: Int) {
  claim make_move never called and open never called

  i = @viewer else return
  if not @swims[i].watcher.swims() { return }
  @swims[i].put_at(step)
  @is_holding = true
}

pub fn hold_further(steps: Int) {
  if @viewed_swimmer is some(fish) { hold_at(fish.step() + steps) }
}

fn see_as(watcher: Int?) {
  @viewer = watcher
  @is_holding = false
}

pub fn press(target: Target?, at: Vec) {
  match target {
    some(:thing(thing)) => {
      @chosen = thing
      make_move(it => it.grab(thing, :pulling, at))
    }
    some(:handle(thing)) => make_move(it => it.grab(thing, :turning, at))
    some(:watcher(i)) => toggle_viewer(i)
    none => step_back()
  }
}

pub fn toggle_viewer(watcher: Int) {
  see_as(if @viewer == watcher { none } else { watcher })
}

pub fn view_next() {
  next = (@viewer else -1) + 1
  see_as(if next < @layout.watchers.size and not @is_won { next } else { none })
}

pub fn choose_next() {
  if @attempt.drag is not none { return }
  things = targets.things(@layout)
  position = things.find_where(thing => @chosen == thing) else -1
  @chosen = things[(position + 1) % things.size]
}

pub fn step_back() {
  @chosen = none
  see_as(none)
}

pub fn drag_to(at: Vec) { make_move(it => it.drag_to(at)) }

pub fn release() {
  shown = @hints_shown
  make_move(it => it.release(hints_shown: shown))
}

pub fn cancel() { make_move(it => it.cancel()) }

pub fn turn(thing: Thing, angle: Int) { make_move(it => it.turn(thing, angle)) }

pub fn shift(thing: Thing, offset: Vec) { make_move(it => it.shift(thing, offset)) }
pub fn hop(thing: Thing, direction: Vec) { make_move(it => it.hop(thing, direction)) }
pub fn undo() { make_move(it => it.undo()) }
pub fn redo() { make_move(it => it.redo()) }

// After the last hint, this puts them all away.
pub fn next_hint() {
  claim make_move never called and open never called

  @hints_shown = (@hints_shown + 1) % (@scene.hint_count() + 1)
}

pub fn start_over() {
  if @is_won { open(@number) } else { make_move(it => it.start_over()) }
}
