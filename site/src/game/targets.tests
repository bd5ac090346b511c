import ./atlas { first_light, passing_by, round_the_corner, start_of }

const first = start_of(first_light)
const pip = swim.setting_out(first.watchers)

expect target_at(first, pip, none, Vec(330.0, 400.0), 8.0) == :thing(:her)
expect target_at(first, pip, none, Vec.at(first.her.lure()), 8.0) == :thing(:joint(2))
expect target_at(first, pip, none, Vec(1025.0, 372.0), 8.0) == :watcher(0)
expect target_at(first, pip, none, Vec(660.0, 466.0), 8.0) is none
expect target_at(first, pip, :piece(0), Vec(660.0, 466.0), 8.0) == :handle(:piece(0))

test "a reef can't be picked up" {
  start = start_of(round_the_corner)
  expect target_at(start, swim.setting_out(start.watchers), none, Vec(570.0, 460.0), 8.0) is none
}

test "a swimmer is where it has swum to, and its route is all of its length" {
  start = start_of(passing_by)
  at_the_far_end = [Swim { watcher: start.watchers[0], phase: 3.14 }]
  for (x, y, is_pip) in [
    (1045, 470, true), (1045, 270, false), (1010, 270, true), (1000, 240, false),
  ] {
    target = target_at(start, at_the_far_end, none, Vec(F64(x), F64(y)), 8.0)
    expect target == if is_pip { some(Target.watcher(0)) } else { none }
  }
}
