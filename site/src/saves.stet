// The player's progress and half-finished scenes, as the browser keeps them.
import storage
import ./game/numbering { SceneNumber }
import ./game/play { Play }
import ./game/progress { Progress }
import ./game/unfinished { Unfinished }

live saved = storage.slot("progress", Progress())
pub live so_far = @saved.value

// These have a slot of their own, so that a layout that can't be read costs nobody their wins.
live begun = storage.slot("unfinished", Unfinished())

pub fn resume(number: SceneNumber) -> Play { @begun.value.resume(number) }

pub fn save_win(won: Play) { @saved.change(it => it.record_win(won)) }
pub fn save_current(number: SceneNumber) { @saved.change(it => it.current = number) }
pub fn save_layout(changed: Play) { @begun.change(it => it.record(changed)) }
