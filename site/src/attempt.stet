// The scene that's being played, the thing that's chosen in it, and the player's moves.
import ./game/numbering { SceneNumber }
import ./game/play { Grip, Play }
import ./game/targets
import ./rules/moves { Thing }
import ./rules/vec { Vec }
import ./saves

// This is kept apart from what's saved, so that another tab can't change the scene in this one.
// Only `take_up` and `make_move` change it, and every verdict follows from it.
pub var state = saves.resume(saves.so_far.current)
pub var chosen: Thing? = none

pub live number = @state.number
pub live scene = @state.scene
pub live layout = @state.layout
pub live survey = @layout.survey()
pub live is_won = @state.is_won()
pub live is_dragging = @state.drag is not none

pub fn take_up(scene_number: SceneNumber) { @state = saves.resume(scene_number) }

// Every move goes through here, so that it's saved as soon as it comes to rest.
fn make_move(move: pure fn(edit Play)) {
  before = @state.resting_layout()
  move(edit @state)
  if @state.resting_layout() != before { saves.save_layout(@state) }
}

pub fn choose(thing: Thing?) { @chosen = thing }

pub fn choose_next() {
  if @is_dragging { return }
  things = targets.things(@layout)
  position = things.find_where(thing => @chosen == thing) else -1
  @chosen = things[(position + 1) % things.size]
}

pub fn grab(thing: Thing, grip: Grip, at: Vec) { make_move(it => it.grab(thing, grip, at)) }
pub fn drag_to(at: Vec) { make_move(it => it.drag_to(at)) }
pub fn release(hints_shown: Int) { make_move(it => it.release(hints_shown)) }
pub fn cancel() { make_move(it => it.cancel()) }

pub fn turn(thing: Thing, angle: Int) { make_move(it => it.turn(thing, angle)) }
pub fn shift(thing: Thing, offset: Vec) { make_move(it => it.shift(thing, offset)) }
pub fn hop(thing: Thing, direction: Vec) { make_move(it => it.hop(thing, direction)) }

pub fn undo() { make_move(it => it.undo()) }
pub fn redo() { make_move(it => it.redo()) }
pub fn start_over() { make_move(it => it.start_over()) }
