import ./shape { Pose }

fn with_pieces(pieces: List<Piece>) -> Layout {
  Layout {
    her: Angler { pose: Pose(300, 400, 0), rod: [270, 270, 270] },
    pieces,
    watchers: [Point(1000, 400)],
  }
}

test "a slab hides her when it's turned across the view, and not when it's end-on" {
  expect with_pieces([Piece(:slab, 480, 400, 90)]).survey().is_won
  expect with_pieces([Piece(:slab, 480, 400, 0)]).survey().verdicts is [:alarmed(_)]
}

test "a piece can't lie on her, on her rod, beside a watcher or outside the sea" {
  expect with_pieces([Piece(:pebble, 850, 400, 0)]).is_legal()
  (x, y) = each((300, 400), (335, 280), (860, 400), (10, 100))
  expect not with_pieces([Piece(:pebble, x, y, 0)]).is_legal()
}

test "pieces can't overlap, though reefs may grow together and out of the sea" {
  expect not with_pieces([Piece(:pebble, 600, 100, 0), Piece(:reef, 600, 100, 0)]).is_legal()
  expect with_pieces([Piece(:coral, 600, 0, 0), Piece(:reef, 600, 0, 0)]).is_legal()
}
