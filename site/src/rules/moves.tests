import ./watcher { Watcher }

const plank = Thing.piece(0)
const coral = Thing.piece(1)

fn start() -> Layout {
  Layout {
    her: Angler { pose: Pose(300, 400, 0), rod: [270, 270, 270] },
    pieces: [Piece(:plank, 600, 400, 90), Piece(:coral, 700, 100, 0)],
    watchers: [Watcher(1000, 400)],
  }
}

fn after(thing: Thing, move: Move) -> Pose { pose_of(moved(start(), thing, move), thing) }

test "a thing goes where it's pulled, and turns as it's turned" {
  expect after(plank, :pull(Point(640, 500))) == Pose(640, 500, 90)
  expect after(:her, :turn(200)) == Pose(300, 400, 200)
}

test "a piece stops at a watcher's ring, and slides along the edge of the sea" {
  expect after(plank, :pull(Point(900, 400))).at == Point(877, 400)
  expect after(plank, :pull(Point(750, 900))).at == Point(750, 622)
}

test "a piece hops over her when there's room beyond" {
  expect after(plank, :pull(Point(100, 400))).at == Point(100, 400)
}

test "a piece that's turned against the edge makes room for itself" {
  against = moved(start(), plank, :pull(Point(14, 400)))
  pose = pose_of(moved(against, plank, :turn(100)), plank)
  expect pose.angle == 100 and 14 < pose.at.x < 40
}

test "the rod bends round a piece that's put in its way" {
  pushed = moved(start(), plank, :pull(Point(335, 150)))
  expect pose_of(pushed, plank).at == Point(335, 150)
  expect pushed.her.rod[1] == 270 and pushed.her.rod[2] != 270
}

test "coral stays where it grew" {
  expect moved(start(), coral, each(Move.pull(Point(800, 100)), Move.turn(30))) == start()
}
