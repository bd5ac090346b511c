// What the page knows about the game in progress.
import ./game/scenes
import ./rules/verdict

pub var scene = scenes.all[0]
pub live layout = @scene.start
pub live survey = @layout.survey()
live stage = @layout.stage()
pub live glimpses = @layout.watchers.flat_map(eye => verdict.glimpses(eye, @stage))
