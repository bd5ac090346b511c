// The canvas, and what the pointer does on it.
import browser  // This makes `element` an HTMLCanvasElement.
import ./attempt
import ./frames
import ./game/targets { Target }
import ./rules/vec { Vec }
import ./session
import ./taps

var hovered: Target? = none

// The pointer that began the drag. Other fingers are ignored until it's lifted.
var dragging_pointer = 0

// The swimmer that's being led along its route by that pointer.
var led: Int? = none

// A trackpad's wheel turns by less than a degree at a time, so the remainder is saved up.
var wheel_degrees = 0.0

live is_dragging = attempt.is_dragging or @led is not none

pub view Sea() {
  <canvas
    id="sea"
    role="img"
    aria-label="The seabed"
    class.can-grab={@hovered is some(:thing(_) | :handle(_))}
    class.can-click={@hovered is some(:watcher(_))}
    class.dragging={@is_dragging}
    on.pointerdown={press(event)}
    on.pointermove={follow(event)}
    on.pointerup={if event.id == @dragging_pointer { release() }}
    on.pointercancel={if event.id == @dragging_pointer { cancel() }}
    on.wheel={turn_by_wheel(event)}
    on.mount={
      taps.keep_on(element)
      await frames.animate(element)
    }
  ></canvas>
}

// A button that's let go in another window may never be reported.
task drop_on_leaving {
  loop {
    await Window.wait_for(["blur"])
    cancel()
  }
}

fn release() {
  @led = none
  attempt.release(session.hints_shown)
}

fn cancel() {
  @led = none
  attempt.cancel()
}

fn place_of(event: PointerEvent) -> Vec { frames.camera.to_sea(Vec(event.x, event.y)) }

fn target_of(event: PointerEvent) -> Target? {
  if attempt.is_won { return none }
  reach = (if event.touch { 18.0 } else { 8.0 }) / frames.camera.scale
  targets.target_at(attempt.layout, session.swims, attempt.chosen, place_of(event), reach)
}

fn press(event: PointerEvent) {
  if event.button != 0 or @is_dragging { return }
  @dragging_pointer = event.id
  at = place_of(event)
  match target_of(event) {
    some(:thing(thing)) => {
      attempt.choose(thing)
      attempt.grab(thing, :pulling, at)
    }
    some(:handle(thing)) => attempt.grab(thing, :turning, at)
    some(:watcher(i)) if session.viewer == i and session.viewed_swimmer is not none => {
      @led = i
      lead_to(at)
    }
    some(:watcher(i)) => session.toggle_viewer(i)
    none => session.step_back()
  }
}

fn lead_to(pointer: Vec) {
  if session.viewer == @led and session.viewed_swimmer is some(fish) {
    session.hold_at(fish.step_nearest(pointer))
  }
}

fn follow(event: PointerEvent) {
  if not @is_dragging {
    @hovered = target_of(event)
  } else if event.id == @dragging_pointer {
    if @led is none { attempt.drag_to(place_of(event)) } else { lead_to(place_of(event)) }
  }
}

// The wheel turns the chosen thing, since a long one would swing out from under the pointer.
fn turn_by_wheel(event: PointerEvent) {
  thing = attempt.chosen else return
  if event.ctrl { return }
  event.prevent_default()
  @wheel_degrees += (event.dy / 20.0).clamp(-5.0, 5.0)
  whole = @wheel_degrees.trunc()
  @wheel_degrees -= whole
  attempt.turn(thing, whole.to_int_clamped())
}
