import icons { Icon }
import ./game/targets
import ./session

pub view Tools() {
  <div class="tools">
    <IconButton label="Undo" disabled={not session.attempt.can_undo()} on.click={session.undo()}>
      <Icon name={icons.undo_2}/>
    </IconButton>
    <IconButton label="Redo" disabled={not session.attempt.can_redo()} on.click={session.redo()}>
      <Icon name={icons.redo_2}/>
    </IconButton>
    <IconButton label="Start over" on.click={session.start_over()}>
      <Icon name={icons.rotate_ccw}/>
    </IconButton>
    <button
      class="hint"
      data-tip="Green outlines show one way to win"
      disabled={session.is_won}
      on.click={session.next_hint()}
    >
      if session.hints_shown == 0 {
        "Hint"
      } else if session.hints_shown < session.scene.hint_count() {
        "Next hint"
      } else {
        "Hide hints"
      }
    </button>
    <p class="sr-only" role="status">
      if session.chosen is some(thing) { "{targets.name_of(session.layout, thing)} chosen" }
    </p>
  </div>
}

pub view IconButton(label: Str, children: view(), ...button) {
  <button class="ghost icon" aria-label={label} data-tip={label} ...>children()</button>
}
