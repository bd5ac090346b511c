import ./scenes

const first = scenes.all[0].start

expect target_at(first, none, Vec(330.0, 400.0), 8.0) == :thing(:her)
expect target_at(first, none, Vec.at(first.her.lure()), 8.0) == :thing(:joint(2))
expect target_at(first, none, Vec(1025.0, 372.0), 8.0) == :watcher(0)
expect target_at(first, none, Vec(660.0, 466.0), 8.0) is none
expect target_at(first, :piece(0), Vec(660.0, 466.0), 8.0) == :handle(:piece(0))

test "a reef can't be picked up" {
  expect target_at(scenes.all[2].start, none, Vec(570.0, 460.0), 8.0) is none
}
