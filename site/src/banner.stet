// The banner that says whose view is shown.
import ./attempt
import ./frames
import ./game/cast
import ./rules/layout { sea_height, sea_width }
import ./rules/vec { Vec }
import ./rules/watcher { Watcher }
import ./swimmers { HoldSlider }
import ./viewer

pub view ViewerBanner() {
  if viewer.watcher is some(i) {
    <div class="banner" class.high={is_low(attempt.layout.watchers[i])}>
      <span>"Through {cast.fish(i).label}'s eyes"</span>
      // A tap on a watcher can bring this up under the finger, and a second tap is meant to close
      // the view. Without the attribute, Stet would drop a quick one as half of a double tap.
      <button class="small" data-allow-double-press="" on.click={viewer.toggle(i)}>
        "Show everything"
      </button>
      if viewer.swimmer is some(swimmer) {
        <HoldSlider swimmer={swimmer} name={cast.fish(swimmer).label} camera={frames.camera}/>
      }
    </div>
  }
}

// The banner goes at whichever end of the screen is further from the watcher's route.
fn is_low(watcher: Watcher) -> Bool {
  offset = Vec.along(watcher.route(), 0.5) - Vec(F64(sea_width), F64(sea_height)) / 2.0
  (if frames.camera.is_sideways { offset.x } else { offset.y }) > 0.0
}
