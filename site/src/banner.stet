// The banner that says whose view is shown.
import icons { Icon }
import ./attempt
import ./frames
import ./game/cast
import ./game/swim { Swim }
import ./rules/layout { sea_height, sea_width }
import ./rules/vec { Vec }
import ./rules/watcher { Watcher }
import ./session
import ./tools { IconButton }

pub view ViewerBanner() {
  if session.viewer is some(i) {
    <div class="banner" class.high={is_low(attempt.layout.watchers[i])}>
      <span>"Through {cast.fish(i).label}'s eyes"</span>
      // A tap on a watcher can bring this up under the finger, and a second tap is meant to close
      // the view. Without the attribute, Stet would drop a quick one as half of a double tap.
      <button class="small" data-allow-double-press="" on.click={session.toggle_viewer(i)}>
        "Show everything"
      </button>
      if session.viewed_swimmer is some(fish) {
        <Hold name={cast.fish(i).label} fish={fish}/>
      }
    </div>
  }
}

// The banner goes at whichever end of the screen is further from the watcher's route.
fn is_low(watcher: Watcher) -> Bool {
  offset = Vec.along(watcher.route(), 0.5) - Vec(F64(sea_width), F64(sea_height)) / 2.0
  (if frames.camera.is_sideways { offset.x } else { offset.y }) > 0.0
}

// A route has more spots than the slider has pixels, so the buttons go one at a time.
view Hold(name: Str, fish: Swim) {
  <span class="hold" class.leftward={fish.way_toward(frames.camera.direction(Vec(1.0, 0.0))) < 0}>
    <IconButton label="One spot back" on.click={session.hold_further(-1)}>
      <Icon name={icons.chevron_left}/>
    </IconButton>
    <input
      type="range"
      aria-label="Hold {name} on the route"
      min="0"
      max={fish.watcher.steps()}
      value={fish.step()}
      on.pointerdown={session.hold_further(0)}
      on.input={session.hold_at(value)}
      on.keydown={if event.key.starts_with("Arrow") { event.stop_propagation() }}
    />
    <IconButton label="One spot on" on.click={session.hold_further(1)}>
      <Icon name={icons.chevron_right}/>
    </IconButton>
  </span>
}
