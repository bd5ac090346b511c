// Names for the scenes that tests open.
import ../rules/layout { Layout }
import ./numbering { SceneNumber, charted, first_in_trench, scene_numbered }
import ./scenes

fn titled(title: Str) -> SceneNumber {
  charted[scenes.all.find_where(scene => scene.title == title) else panic("no scene is {title}")]
}

pub const first_light = titled("First Light")
pub const broadside = titled("Broadside")
pub const round_the_corner = titled("Round the Corner")
pub const front_and_back = titled("Front and Back")
pub const small_change = titled("Small Change")
pub const dropped_anchor = titled("Dropped Anchor")
pub const keyhole = titled("The Keyhole")
pub const lean_times = titled("Lean Times")
pub const four_corners = titled("Four Corners")
pub const coral_garden = titled("The Coral Garden")
pub const wreck_of_the_marigold = titled("The Wreck of the Marigold")
pub const whole_school = titled("The Whole School")
pub const passing_by = titled("Passing By")
pub const blink = titled("Blink")
pub const mind_the_gap = titled("Mind the Gap")
pub const down_the_lane = titled("Down the Lane")
pub const both_banks = titled("Both Banks")
pub const rush_hour = titled("Rush Hour")

pub fn trench_at(meters: Int) -> SceneNumber {
  first_in_trench + SceneNumber((meters - 1100) / 100)
}

pub fn start_of(number: SceneNumber) -> Layout { scene_numbered(number).start }

test "each depth is the one that its scene's title gives" {
  meters = each(1100, 2000, 392_100)
  expect scene_numbered(trench_at(meters)).title == "The Trench, {meters.with_commas()} m down"
}
