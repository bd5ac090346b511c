// Where a watcher is just now. No verdict depends on this.
import math { pi, tau }
import ../rules/geometry { Point }
import ../rules/vec { Vec }
import ../rules/watcher { Watcher }

// In units a second, on average. A swimmer slows down to turn at each end.
const speed = 55.0

// `phase` goes once round a circle for each trip out and back.
pub data Swim { watcher: Watcher, phase: F64 = 0.0 }

pub fn setting_out(watchers: [Watcher]) -> List<Swim> { watchers.map(watcher => Swim { watcher }) }

pub fn Swim.glide(edit self, seconds: F64) {
  if not @watcher.swims() { return }
  @phase = (@phase + pi * speed * seconds / @watcher.route().length()).floor_mod(tau)
}

// Puts it this many steps along its route, or at the nearer end. It keeps the way that it was
// going.
pub fn Swim.put_at(edit self, step: Int) {
  require @watcher.swims()

  share = (F64(step) / F64(@watcher.steps())).clamp(0.0, 1.0)
  outward = (1.0 - 2.0 * share).acos()
  @phase = if @phase <= pi { outward } else { tau - outward }
}

pub fn Swim.step_nearest(self, pointer: Vec) -> Int {
  steps = List.filled_by(@watcher.steps() + 1, step => step)
  steps.min_by(step => pointer.distance(Vec.at(@watcher.spot_after(step))))
    else panic("every route has a spot")
}

// 1 if going in this direction takes it further along its route, -1 if back, and 0 if neither.
pub fn Swim.way_toward(self, direction: Vec) -> Int {
  run = Vec.at(@watcher.route().to) - Vec.at(@watcher.post())
  (run.x * direction.x + run.y * direction.y).to_int_clamped(-1, 1)
}

// How far along its route it is, from 0 to 1.
fn Swim.share(self) -> F64 { (1.0 - @phase.cos()) / 2.0 }

pub fn Swim.place(self) -> Vec { Vec.along(@watcher.route(), @share()) }

// The spot that it's passing, in steps from the start of its route.
pub fn Swim.step(self) -> Int {
  (@share() * F64(@watcher.steps())).round().to_int() else panic("a phase is always a number")
}

pub fn Swim.spot(self) -> Point { @watcher.spot_after(@step()) }

// It faces the lure at rest, and more and more the way that it's going as it gathers speed.
pub fn Swim.heading(self, lure: Vec) -> F64 {
  route = @watcher.route()
  pace = (Vec.at(route.to) - Vec.at(route.from)).with_length(3.0) * @phase.sin()
  ((lure - @place()).with_length(1.0) + pace).angle()
}
