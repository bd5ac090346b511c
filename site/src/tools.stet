import icons { Icon }
import ./attempt
import ./game/targets
import ./hints
import ./session

pub view Tools() {
  <div class="tools">
    <IconButton label="Undo" disabled={not attempt.state.can_undo()} on.click={attempt.undo()}>
      <Icon name={icons.undo_2}/>
    </IconButton>
    <IconButton label="Redo" disabled={not attempt.state.can_redo()} on.click={attempt.redo()}>
      <Icon name={icons.redo_2}/>
    </IconButton>
    <IconButton label="Start over" on.click={session.start_over()}>
      <Icon name={icons.rotate_ccw}/>
    </IconButton>
    <button
      class="hint"
      data-tip="Green outlines show one way to win"
      disabled={attempt.is_won}
      on.click={hints.show_next()}
    >
      if hints.shown == 0 {
        "Hint"
      } else if hints.shown < attempt.scene.hint_count() {
        "Next hint"
      } else {
        "Hide hints"
      }
    </button>
    <p class="sr-only" role="status">
      if attempt.chosen is some(thing) { "{targets.name_of(attempt.layout, thing)} chosen" }
    </p>
  </div>
}

pub view IconButton(label: Str, children: view(), ...button) {
  <button class="ghost icon" aria-label={label} data-tip={label} ...>children()</button>
}
