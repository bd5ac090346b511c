// Rocks and wreckage. A piece blocks the view with just the outline that it's drawn with.
import ./geometry { Coordinate, is_closed }
import ./shape { Degrees, Pose, Shape }
import ./vec { Vec }

pub table Kind | label: Str | is_fixed: Bool {
  pebble       | "Pebble"   | false
  boulder      | "Boulder"  | false
  shard        | "Shard"    | false
  slab         | "Slab"     | false
  jar          | "Jar"      | false
  anchor       | "Anchor"   | false
  plank        | "Plank"    | false
  hull         | "Hull"     | false
  coral        | "Coral"    | true
  reef         | "Reef"     | true
}

pub fn Kind.corners(self) -> List<Vec> {
  corners: List<(F64, F64)> = match self {
    :pebble => [(-36, 2), (-22, -14), (-4, -12), (8, -20), (30, -11), (36, 5), (16, 17), (-16, 18)]
    :boulder => [
      (-54, -4), (-40, -28), (-18, -27), (-2, -39), (30, -30), (38, -14), (55, -4), (44, 24),
      (16, 28), (2, 37), (-36, 28),
    ]
    :shard => [
      (-72, 6), (-44, -12), (-28, -9), (-8, -26), (14, -13), (34, -17), (72, -2), (38, 12), (22, 9),
      (-6, 22), (-34, 15),
    ]
    :slab => [
      (-88, -2), (-70, -25), (-40, -20), (-20, -33), (14, -24), (42, -31), (76, -19), (88, 5),
      (62, 26), (24, 21), (-4, 31), (-58, 24),
    ]
    :jar => [
      (-48, 0), (-34, -9), (-18, -20), (2, -25), (18, -21), (28, -9), (38, -8), (47, -15), (47, -2),
      (42, 3), (46, 14), (38, 8), (28, 9), (18, 21), (2, 25), (-18, 20), (-34, 9),
    ]
    :anchor => [
      (-64, 0), (-58, -10), (-46, -7), (-46, -24), (-36, -24), (-36, -6), (42, -6), (36, -22),
      (26, -20), (14, -44), (42, -35), (56, -17), (64, 0), (56, 17), (42, 35), (14, 44), (26, 20),
      (36, 22), (42, 6), (-36, 6), (-36, 24), (-46, 24), (-46, 7), (-58, 10),
    ]
    :plank => [
      (-98, -13), (84, -13), (98, -8), (83, -2), (94, 5), (80, 13), (-92, 13), (-82, 5), (-96, 1),
      (-84, -5),
    ]
    :hull => [
      (-104, -36), (-84, -26), (-78, -32), (-56, -6), (-44, -2), (-38, -20), (-28, 3), (-4, 7),
      (2, -14), (10, 7), (34, 2), (40, -18), (50, -3), (76, -24), (84, -20), (104, -38), (92, -2),
      (62, 25), (22, 38), (-22, 38), (-62, 25), (-92, -2),
    ]
    :coral => [
      (-62, -8), (-52, -36), (-30, -38), (-16, -58), (12, -48), (36, -54), (46, -28), (64, -12),
      (54, 14), (56, 38), (26, 44), (6, 58), (-20, 44), (-46, 44), (-48, 16),
    ]
    :reef => [
      (-150, 4), (-132, -30), (-98, -30), (-76, -56), (-36, -44), (-6, -62), (30, -46), (70, -54),
      (96, -30), (134, -28), (150, 2), (128, 32), (92, 34), (64, 56), (22, 44), (-14, 58),
      (-52, 42), (-94, 50), (-118, 26),
    ]
  }

  corners.map(((x, y)) => Vec(x, y))
}

pub data Piece { kind: Kind, pose: Pose }

pub fn Piece.new(kind: Kind, x: Coordinate, y: Coordinate, angle: Degrees) -> Piece {
  Piece { kind, pose: Pose(x, y, angle) }
}

pub fn Piece.shape(self) -> Shape {
  claim result.edges.size == @kind.corners().size and is_closed(result.edges)
  claim every i, corner in @kind.corners() { result.edges[i].from == @pose.place(corner) }

  Shape(@kind.corners().map(corner => @pose.place(corner)))
}
