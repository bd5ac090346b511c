// How far the player has got, and the numbers that scenes are saved under.
import json { Json }
import ./play { Play }
import ./scene { Scene }
import ./scenes
import ./trench

// Other files can't write `won`, so a win has to go through `record_win`.
pub type Progress { pub current: u32 = 0, pub readonly won: List<u32> = [] }
pub Progress is Json

pub fn Progress.new() -> Progress {
  claim result.won.is_empty()

  Progress {}
}

// Saves hold scenes by number, so a number never changes its meaning. The first twelve scenes are 0
// to 11, and the trench runs on from there. Those that were charted later have numbers far deeper
// than anyone could dive.
const first_in_trench = 12
const first_charted_later = 4_000_000_000

// The charted scenes' numbers, in the order that they're played.
pub const charted: List<u32> = List.filled_by(scenes.all.size, i => {
  u32(if i < first_in_trench { i } else { first_charted_later + i - first_in_trench })
})

pub fn scene_numbered(number: u32) -> Scene {
  if charted.find(number) is some(i) { return scenes.all[i] }
  trench.scene_at(Int(number) - first_in_trench + 1)
}

pub fn number_after(number: u32) -> u32 {
  i = charted.find(number) else return number.saturating_add(1)
  charted.get(i + 1) else first_in_trench
}

// Someone who leaves after a win comes back to the next scene.
pub fn Progress.record_win(edit self, attempt: Play) {
  claim every number: u32 {
    @won.has(number) == ((old @won).has(number) or (number == attempt.number and attempt.is_won()))
  }

  if not attempt.is_won() { return }
  if not @won.has(attempt.number) { @won.push(attempt.number) }
  @current = attempt.next_number()
}

pub fn Progress.next_in_trench(self) -> u32 {
  var number: u32 = first_in_trench
  while @won.has(number) { number += 1 }
  number
}

expect Progress { won: [3, 12, 13] }.next_in_trench() == 14
