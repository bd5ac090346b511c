// The canvas, and what the pointer does on it.
import browser
import ./draw/camera { Camera }
import ./draw/picture { Picture }
import ./draw/slits
import ./game/targets { Target }
import ./rules/vec { Vec }
import ./session
import ./taps

pub var camera = Camera {}

var hovered: Target? = none

// The pointer that began the drag. Other fingers are ignored until it's lifted.
var holder = 0

// The swimmer that's being led along its route by that pointer.
var led: Int? = none

// A trackpad's wheel turns by less than a degree at a time, so the remainder is saved up.
var wheel_degrees = 0.0

live is_dragging = session.attempt.drag is not none or @led is not none

// These are kept apart, so that the fans aren't worked out again when only she has moved.
live watchers = session.layout.watchers
live shapes = session.layout.shapes()
live fans = slits.fans(@watchers, @shapes)

pub view Sea() {
  <canvas
    id="sea"
    role="img"
    aria-label="The seabed"
    class.can-grab={@hovered is some(:thing(_) | :handle(_))}
    class.can-click={@hovered is some(:watcher(_))}
    class.dragging={@is_dragging}
    on.pointerdown={press(event)}
    on.pointermove={follow(event)}
    on.pointerup={if event.id == @holder { release() }}
    on.pointercancel={if event.id == @holder { cancel() }}
    on.wheel={turn_by_wheel(event)}
    on.mount={
      taps.keep_on(element)
      await animate(element)
    }
  ></canvas>
}

// A button that's let go in another window may never be reported.
task drop_on_leaving {
  loop {
    await Window.wait_for(["blur"])
    cancel()
  }
}

fn release() {
  @led = none
  session.release()
}

fn cancel() {
  @led = none
  session.cancel()
}

fn place_of(event: PointerEvent) -> Vec { @camera.to_sea(Vec(event.x, event.y)) }

fn target_of(event: PointerEvent) -> Target? {
  if session.is_won { return none }
  reach = (if event.touch { 18.0 } else { 8.0 }) / @camera.scale
  targets.target_at(session.layout, session.swims, session.chosen, place_of(event), reach)
}

fn press(event: PointerEvent) {
  if event.button != 0 or @is_dragging { return }
  @holder = event.id
  target = target_of(event)
  if target is some(:watcher(i)) and session.viewer == i and session.viewed_swimmer is not none {
    @led = i
    lead_to(place_of(event))
  } else {
    session.press(target, place_of(event))
  }
}

fn lead_to(pointer: Vec) {
  if session.viewer == @led and session.viewed_swimmer is some(fish) {
    session.hold_at(fish.step_nearest(pointer))
  }
}

fn follow(event: PointerEvent) {
  if not @is_dragging {
    @hovered = target_of(event)
  } else if event.id == @holder {
    if @led is none { session.drag_to(place_of(event)) } else { lead_to(place_of(event)) }
  }
}

// The wheel turns the chosen thing, since a long one would swing out from under the pointer.
fn turn_by_wheel(event: PointerEvent) {
  thing = session.chosen else return
  if event.ctrl { return }
  event.prevent_default()
  @wheel_degrees += (event.dy / 20.0).clamp(-5.0, 5.0)
  whole = @wheel_degrees.trunc()
  @wheel_degrees -= whole
  session.turn(thing, whole.to_int_clamped())
}

fn animate(canvas: HTMLCanvasElement) {
  pen = canvas.get_context("2d") else return
  var last_frame: F64? = none
  loop {
    now = await Window.next_frame()
    is_calm = Window.matches_media("(prefers-reduced-motion: reduce)")
    if not is_calm { session.let_swim((now - (last_frame else now)) / 1000.0) }
    last_frame = now
    pixel_ratio = min(window.device_pixel_ratio, 2.0)
    fit(canvas, pixel_ratio)
    picture.draw(pen, picture_at(now, is_calm), pixel_ratio)
  }
}

fn picture_at(milliseconds: F64, is_calm: Bool) -> Picture {
  Picture {
    layout: session.layout,
    swims: session.swims,
    survey: session.survey,
    glimpses: session.glimpses,
    fans: @fans,
    chosen: if session.is_won { none } else { session.chosen },
    hint: session.hint,
    viewer: session.viewer,
    feast_seconds: if session.is_won { session.feast_seconds } else { none },
    camera: @camera,
    time: if is_calm { 0.0 } else { milliseconds / 1000.0 },
    is_calm,
  }
}

fn fit(canvas: HTMLCanvasElement, pixel_ratio: F64) {
  box = canvas.get_bounding_client_rect()
  @camera = Camera(box.width, box.height)
  width = (box.width * pixel_ratio).to_int_clamped(1, 8192)
  height = (box.height * pixel_ratio).to_int_clamped(1, 8192)
  if canvas.width != width { canvas.width = width }
  if canvas.height != height { canvas.height = height }
}
