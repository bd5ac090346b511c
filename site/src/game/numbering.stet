// The numbers that scenes are saved under, and the order that they're played in.
import ./scene { Scene }
import ./scenes
import ./trench { Meters }

// Saves hold scenes by number, so a number never changes its meaning. It's neither a scene's place
// in `scenes.all` nor its depth in the trench, and only this file converts between them.
pub type SceneNumber = distinct u32

// The game began with twelve charted scenes, numbered from 0, and the trench ran on from there. So
// those that were charted later have numbers far deeper than anyone could dive.
const original_scene_count = 12
const first_charted_later = 4_000_000_000
pub const first_in_trench = SceneNumber(original_scene_count)

// The number of each of `scenes.all`, in the same order.
pub const charted: List<SceneNumber> = List.filled_by(scenes.all.size, place => {
  is_original = place < original_scene_count
  SceneNumber(if is_original { place } else { first_charted_later + place - original_scene_count })
})

pub fn scene_numbered(number: SceneNumber) -> Scene {
  if charted.find(number) is some(place) { return scenes.all[place] }
  trench.scene_at(depth_of(number))
}

fn depth_of(number: SceneNumber) -> Meters {
  trench.top + trench.level_spacing * Int(number - first_in_trench)
}

pub fn number_after(number: SceneNumber) -> SceneNumber {
  place = charted.find(number) else return SceneNumber(u32(number).saturating_add(1))
  charted.get(place + 1) else first_in_trench
}
