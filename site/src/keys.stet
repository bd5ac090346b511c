// The whole game can be played from the keyboard.
import unicode
import widgets/shortcuts { Command }
import ./attempt
import ./frames
import ./rules/vec { Vec }
import ./session
import ./swimmers
import ./viewer

pub type Action = choose_next | view_next | step_back | undo | redo | start_over

pub const commands: List<Command<Action>> = [
  Command { id: :choose_next, label: "Choose the next thing", keys: "n" },
  Command { id: :view_next, label: "See as the next watcher", keys: "w" },
  Command { id: :step_back, label: "Cancel a drag, or show everything", keys: "escape" },
  Command { id: :undo, label: "Undo", keys: "mod+z" },
  Command { id: :redo, label: "Redo", keys: "mod+shift+z" },
  Command { id: :start_over, label: "Start over", keys: "backspace" },
]

var listener = shortcuts.Listener()

pub fn press(pressed: KeyEvent) {
  event = KeyEvent { ..pressed, key: in_latin(pressed.key, pressed.code) }
  action = @listener.press(event, commands) else {
    if not hold_swimmer(event) { nudge(event) }
    return
  }

  match action {
    :choose_next => attempt.choose_next()
    :view_next => viewer.see_as_next()
    :step_back => if attempt.is_dragging { attempt.cancel() } else { session.step_back() }
    :undo => attempt.undo()
    :redo => attempt.redo()
    :start_over => session.start_over()
  }
}

// A key that types a letter of another script stands for the one in its place on a US keyboard.
// Hindi and Thai keyboards have vowels there that Unicode calls marks, so those count too.
fn in_latin(key: Str, code: Str) -> Text {
  place = code.strip_prefix("Key") else return key
  for typed in key.chars {
    is_letter = unicode.is_letter(typed) or unicode.mark_category(typed) is not none
    if is_letter and unicode.script(typed) != :latin { return place.lower_ascii() }
  }

  key
}

test in_latin {
  "т", "KeyN"              => "n"
  "Й", "KeyQ"              => "q"
  "a", "KeyQ"              => "a"
  "é", "KeyW"              => "é"
  ",", "KeyW"              => ","
  "Dead", "KeyE"           => "Dead"
  "х", "BracketLeft"       => "х"
  "ArrowLeft", "ArrowLeft" => "ArrowLeft"
}

table arrow(key: Str) -> Vec? {
  "ArrowLeft"  => Vec(-1.0, 0.0)
  "ArrowRight" => Vec(1.0, 0.0)
  "ArrowUp"    => Vec(0.0, -1.0)
  "ArrowDown"  => Vec(0.0, 1.0)
  else         => none
}

// A and D hold the swimmer whose view is shown, and move it along its route. So do the arrows, if
// there's no chosen thing for them to move. Returns whether it took the key.
fn hold_swimmer(event: KeyEvent) -> Bool {
  swimmer = viewer.swimmer else return false
  if event.alt or event.ctrl or event.meta { return false }
  way = match event.key.lower_ascii() {
    "a" => -1
    "d" => 1
    _ if attempt.chosen is not none => return false
    else => {
      on_screen = arrow(event.key) else return false
      swimmers.swims[swimmer].way_toward(frames.camera.direction(on_screen))
    }
  }

  swimmers.hold_further(swimmer, if event.shift { way } else { 10 * way })
  event.prevent_default()
  true
}

fn nudge(event: KeyEvent) {
  thing = attempt.chosen else return
  if event.alt { return }
  is_command = event.ctrl or event.meta
  (stride, angle) = if event.shift { (1.0, 1) } else { (10.0, 5) }
  if arrow(event.key) is some(on_screen) {
    direction = frames.camera.direction(on_screen)
    if is_command {
      attempt.hop(thing, direction)
    } else {
      attempt.shift(thing, direction * stride)
    }
  } else {
    match event.key.lower_ascii() {
      "q" if not is_command => attempt.turn(thing, -angle)
      "e" if not is_command => attempt.turn(thing, angle)
      else => return
    }
  }

  event.prevent_default()
}
