// How far the player has got. The scenes are numbered from 0, and run on into the trench.
import json { Json }
import ./play { Play }
import ./scene { Scene }
import ./scenes
import ./trench

// Other files can't write `won`, so a win has to go through `record_win`.
pub type Progress { pub current: u32 = 0, pub readonly won: List<u32> = [] }
pub Progress is Json

pub fn Progress.new() -> Progress {
  claim result.won.is_empty()

  Progress {}
}

pub fn scene_numbered(number: u32) -> Scene {
  scenes.all.get(number) else trench.scene_at(Int(number) - scenes.all.size + 1)
}

// Someone who leaves after a win comes back to the next scene.
pub fn Progress.record_win(edit self, attempt: Play) {
  claim every number: u32 {
    @won.has(number) == ((old @won).has(number) or (number == attempt.number and attempt.is_won()))
  }

  if not attempt.is_won() { return }
  if not @won.has(attempt.number) { @won.push(attempt.number) }
  @current = attempt.next_number()
}

pub fn Progress.next_in_trench(self) -> u32 {
  var number = u32(scenes.all.size)
  while @won.has(number) { number += 1 }
  number
}

expect Progress { won: [3, 12, 13] }.next_in_trench() == 14
