import random
import ../rules/plain { distance_to_any, is_hidden, is_inside }
import ../rules/scenery { Kind, Piece }
import ./pixels { around }

fn is_in_fan(at: Vec, fan: [Vec]) -> Bool {
  any i in 1..fan.size - 1 {
    at.side(fan[0], fan[i]) > 0.0
      and at.side(fan[i], fan[i + 1]) > 0.0
      and at.side(fan[i + 1], fan[0]) > 0.0
  }
}

// Returns how many of the points that were tried are glimpsed only from between the ends.
fn check_fans(seed: Int) -> Int {
  var rng = random.new(seed), glimpsed = 0
  end = Vec(1000.0, 360.0) + Vec.toward(rng.float() * 6.28) * F64(rng.between(101, 399))
  swimmer = Watcher(1000, 360, to: end.nearest_point())

  // These may overlap, as coral does.
  pieces = rng.sample(Kind.all, 6).map(kind => {
    Piece(kind, rng.between(400, 850), rng.between(100, 620), rng.below(360))
  })

  shapes = pieces.map(Piece.shape).filter(shape => swimmer.distance(shape) > 40.0)
  (walls, found) = (shapes.flat_map(shape => shape.edges), fans([swimmer], shapes))
  for _ in 0..60 {
    at = Vec(900.0 * rng.float(), 720.0 * rng.float())
    if shapes.any(shape => is_inside(at, shape.edges)) { continue }
    if not swimmer.ends().all(eye => is_hidden(eye, at, walls)) { continue }
    is_lit = found.any(fan => is_in_fan(at, fan))
    if swimmer.spots().any(spot => not is_hidden(spot, at, walls)) {
      expect is_lit
      glimpsed += 1
    } else if is_lit {
      // A slit may be so thin that the swimmer steps over the line from here, so look just beside.
      expect around(at, 2.0, count: 16).any(near => {
        swimmer.spots().any(spot => not is_hidden(spot, near, walls))
      })
    }
  }

  glimpsed
}

test "the fans hold all the water that only the middle of a route sees, and no other" {
  set_time_limit(2m)
  expect List.filled_by(150, check_fans).sum() > 150
}
