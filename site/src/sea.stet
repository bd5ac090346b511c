// The canvas, and what the pointer does on it.
import browser  // This makes `element` an HTMLCanvasElement.
import ./attempt
import ./frames
import ./game/targets { Target }
import ./hints
import ./rules/vec { Vec }
import ./session
import ./swimmers
import ./taps
import ./viewer

var hovered: Target? = none

// The pointer that began the drag. Other fingers are ignored until it's lifted.
var dragging_pointer = 0

// The swimmer that it came down on, if that pointer is dragging one along its route.
var dragged_swimmer: Int? = none

// A trackpad's wheel turns by less than a degree at a time, so the remainder is saved up.
var wheel_degrees = 0.0

live is_dragging = attempt.is_dragging or @dragged_swimmer is not none

pub view Sea() {
  <canvas
    id="sea"
    role="img"
    aria-label="The seabed"
    class.can-grab={@hovered is some(:thing(_) | :handle(_))}
    class.can-click={@hovered is some(:watcher(_))}
    class.dragging={@is_dragging}
    on.pointerdown={press(event)}
    on.pointermove={follow(event)}
    on.pointerup={if event.id == @dragging_pointer { release() }}
    on.pointercancel={if event.id == @dragging_pointer { cancel() }}
    on.wheel={turn_by_wheel(event)}
    on.mount={
      taps.keep_on(element)
      await frames.animate(element)
    }
  ></canvas>
}

// A button that's let go in another window may never be reported.
task drop_on_leaving {
  loop {
    await Window.wait_for(["blur"])
    cancel()
  }
}

fn release() {
  @dragged_swimmer = none
  attempt.release(hints.shown)
}

fn cancel() {
  @dragged_swimmer = none
  attempt.cancel()
}

fn place_of(event: PointerEvent) -> Vec { frames.camera.to_sea(Vec(event.x, event.y)) }

fn target_of(event: PointerEvent) -> Target? {
  if attempt.is_won { return none }
  reach = (if event.touch { 18.0 } else { 8.0 }) / frames.camera.scale
  targets.target_at(attempt.layout, swimmers.swims, attempt.chosen, place_of(event), reach)
}

fn press(event: PointerEvent) {
  if event.button != 0 or @is_dragging { return }
  @dragging_pointer = event.id
  at = place_of(event)
  match target_of(event) {
    some(:thing(thing)) => {
      attempt.choose(thing)
      attempt.grab(thing, :pulling, at)
    }
    some(:handle(thing)) => attempt.grab(thing, :turning, at)
    some(:watcher(i)) if viewer.swimmer == i => {
      @dragged_swimmer = i
      swimmers.hold_near(i, at)
    }
    some(:watcher(i)) => viewer.toggle(i)
    none => session.step_back()
  }
}

fn follow(event: PointerEvent) {
  if not @is_dragging {
    @hovered = target_of(event)
  } else if event.id == @dragging_pointer {
    drag_to(place_of(event))
  }
}

// A key may have changed the view since the drag began, and a swimmer is only held in its own.
fn drag_to(at: Vec) {
  swimmer = @dragged_swimmer else return attempt.drag_to(at)
  if viewer.swimmer == swimmer { swimmers.hold_near(swimmer, at) }
}

// The wheel turns the chosen thing, since a long one would swing out from under the pointer.
fn turn_by_wheel(event: PointerEvent) {
  thing = attempt.chosen else return
  if event.ctrl { return }
  event.prevent_default()
  @wheel_degrees += (event.dy / 20.0).clamp(-5.0, 5.0)
  whole = @wheel_degrees.trunc()
  @wheel_degrees -= whole
  attempt.turn(thing, whole.to_int_clamped())
}
