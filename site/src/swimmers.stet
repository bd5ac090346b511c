// Where each watcher has swum to, and holding a swimmer at one spot of its route. The claims say
// that none of this makes a move or changes the scene, so it never changes a verdict.
import icons { Icon }
import ./attempt
import ./draw/camera { Camera }
import ./game/swim
import ./rules/vec { Vec }
import ./tools { IconButton }

pub var swims = swim.setting_out(attempt.layout.watchers)

// The swimmer that the player is holding. It rests where it's put until it's let go.
var held: Int? = none

pub fn set_out() { @swims = swim.setting_out(attempt.layout.watchers) }

// Once the scene is won, each swimmer leaves its route from wherever it had got to.
pub fn let_swim(seconds: F64) {
  claim attempt.make_move never called and attempt.take_up never called

  if attempt.is_won { return }
  for i in 0..@swims.size {
    if @held != i { @swims[i].glide(seconds) }
  }
}

// Holds it this many steps along its route.
fn hold_at(swimmer: Int, step: Int) {
  claim attempt.make_move never called and attempt.take_up never called

  @swims[swimmer].put_at(step)
  @held = swimmer
}

pub fn hold_further(swimmer: Int, steps: Int) {
  claim attempt.make_move never called and attempt.take_up never called

  hold_at(swimmer, @swims[swimmer].step() + steps)
}

pub fn hold_near(swimmer: Int, pointer: Vec) {
  claim attempt.make_move never called and attempt.take_up never called

  hold_at(swimmer, @swims[swimmer].step_nearest(pointer))
}

pub fn let_go() { @held = none }

// A route has more spots than the slider has pixels, so the buttons go one at a time.
pub view HoldSlider(swimmer: Int, name: Str, camera: Camera) {
  live fish = @swims[swimmer]

  <span class="hold" class.leftward={@fish.way_toward(camera.direction(Vec(1.0, 0.0))) < 0}>
    <IconButton label="One spot back" on.click={hold_further(swimmer, -1)}>
      <Icon name={icons.chevron_left}/>
    </IconButton>
    <input
      type="range"
      aria-label="Hold {name} on the route"
      min="0"
      max={@fish.watcher.steps()}
      value={@fish.step()}
      on.pointerdown={hold_further(swimmer, 0)}
      on.input={hold_at(swimmer, value)}
      on.keydown={if event.key.starts_with("Arrow") { event.stop_propagation() }}
    />
    <IconButton label="One spot on" on.click={hold_further(swimmer, 1)}>
      <Icon name={icons.chevron_right}/>
    </IconButton>
  </span>
}
