// How much of the scene's answer the player has asked to see.
import ./attempt

pub var shown = 0
pub live outlines = attempt.scene.outlines(if attempt.is_won { 0 } else { @shown })

// After the last hint, this puts them all away.
pub fn show_next() {
  claim attempt.make_move never called and attempt.take_up never called

  @shown = (@shown + 1) % (attempt.scene.hint_count() + 1)
}

pub fn put_away() { @shown = 0 }
