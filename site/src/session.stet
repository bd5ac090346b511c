// What the page knows about the game in progress.
import ./game/scenes

pub var scene = scenes.all[0]
pub live layout = @scene.start
pub live survey = @layout.survey()
