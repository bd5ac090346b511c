// What the page knows about the game in progress.
import ./game/play { Play }
import ./game/scenes
import ./game/targets { Target }
import ./rules/moves { Thing }
import ./rules/vec { Vec }
import ./rules/verdict

pub var scene = scenes.all[0]
pub var attempt = Play(@scene.start)
pub var chosen: Thing? = none

pub live layout = @attempt.layout
pub live survey = @layout.survey()
live stage = @layout.stage()
pub live glimpses = @layout.watchers.flat_map(eye => verdict.glimpses(eye, @stage))

pub fn press(target: Target?, at: Vec) {
  match target {
    some(:thing(thing)) => {
      @chosen = thing
      @attempt.grab(thing, :pulling, at)
    }
    some(:handle(thing)) => @attempt.grab(thing, :turning, at)
    some(:watcher(_)) | none => @chosen = none
  }
}

pub fn drag_to(at: Vec) { @attempt.drag_to(at) }
pub fn release() { @attempt.release() }
pub fn cancel() { @attempt.cancel() }

pub fn turn(thing: Thing, angle: Int) {
  if @attempt.drag is not none { return }
  @chosen = thing
  @attempt.turn(thing, angle)
}
