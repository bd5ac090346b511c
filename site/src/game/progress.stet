// How far the player has got. The scenes are numbered from 0, and run on into the trench.
import json { Json }
import ./scene { Scene }
import ./scenes
import ./trench

pub data Progress { current: u32 = 0, won: List<u32> = [] }
pub Progress is Json

pub fn scene_numbered(number: u32) -> Scene {
  scenes.all.get(number) else trench.scene_at(Int(number) - scenes.all.size + 1)
}

// Someone who leaves after a win comes back to the next scene.
pub fn Progress.record_win(edit self, number: u32) {
  claim every other: u32 {
    @won.has(other) == (other == number or (old @won).has(other))
  }

  if not @won.has(number) { @won.push(number) }
  @current = number + 1
}

pub fn Progress.next_in_trench(self) -> u32 {
  var number = u32(scenes.all.size)
  while @won.has(number) { number += 1 }
  number
}

expect Progress { won: [3, 12, 13] }.next_in_trench() == 14
