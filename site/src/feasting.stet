// How far the feast that follows a win has got.
import ./attempt
import ./game/feast

pub var seconds = 0.0
pub live have_jaws_shut = @seconds >= feast.jaws_shut
pub live is_over = attempt.is_won and @seconds >= feast.ends

task keep_time {
  run while attempt.is_won

  began = await Window.next_frame()
  loop {
    now = await Window.next_frame()
    @seconds = (now - began) / 1000.0
  }
}

pub fn reset() { @seconds = 0.0 }
