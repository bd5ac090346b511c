// How far the player has got.
import json { Json }
import ./numbering { SceneNumber, first_in_trench }
import ./play { Play }

// Other files can't write `won`, so a win has to go through `record_win`.
pub type Progress { pub current: SceneNumber = 0, pub readonly won: List<SceneNumber> = [] }
pub Progress is Json

pub fn Progress.new() -> Progress {
  claim result.won.is_empty()

  Progress {}
}

// Someone who leaves after a win comes back to the next scene.
pub fn Progress.record_win(edit self, attempt: Play) {
  claim every number: SceneNumber {
    @won.has(number) == ((old @won).has(number) or (number == attempt.number and attempt.is_won()))
  }

  if not attempt.is_won() { return }
  if not @won.has(attempt.number) { @won.push(attempt.number) }
  @current = attempt.next_number()
}

pub fn Progress.next_in_trench(self) -> SceneNumber {
  var number = first_in_trench
  while @won.has(number) { number += 1 }
  number
}

expect Progress { won: [3, 12, 13] }.next_in_trench() == 14
