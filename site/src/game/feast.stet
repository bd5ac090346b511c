// What happens after a win, by the seconds that have passed since.
import ../rules/vec { Vec }

const drift_starts = 0.2
const drift_ends = 2.2
const jaws_start = 2.6
pub const jaws_shut = 2.8
const jaws_open = 3.5
pub const ends = 4.0

// How near the lure the watchers come.
const nibbling_distance = 26.0

// Each watcher swims straight down its sight line, which is known to be clear. They all arrive
// together, however far they have to come.
pub fn drifted(eye: Vec, lure: Vec, seconds: F64) -> Vec {
  stop = lure + (eye - lure).with_length(min(nibbling_distance, eye.distance(lure)))
  eye.mix(stop, eased(seconds, drift_starts, drift_ends))
}

// From 0, when her jaws are out of sight, to 1, when they're shut.
pub fn bite(seconds: F64) -> F64 {
  eased(seconds, jaws_start, jaws_shut) - eased(seconds, jaws_open, ends)
}

fn eased(seconds: F64, from: F64, to: F64) -> F64 {
  share = ((seconds - from) / (to - from)).clamp(0.0, 1.0)
  share * share * (3.0 - 2.0 * share)
}

expect drifted(Vec(500.0, 0.0), Vec(0.0, 0.0), 0.0) == Vec(500.0, 0.0)
expect drifted(Vec(500.0, 0.0), Vec(0.0, 0.0), drift_ends) == Vec(26.0, 0.0)
expect [0.0, jaws_shut, ends].map(bite) == [0.0, 1.0, 0.0]
