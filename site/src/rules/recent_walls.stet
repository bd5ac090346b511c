// Whether she's concealed from one spot after another. The few walls that hid an edge from the last
// spot nearly always hide it from the next, so they're tried first. They're only a guess, and the
// answer is as exact as if every wall had been tried.
import ./geometry { Point, Segment }
import ./sight { hides_all_of }
import ./verdict { Stage, is_concealed }

// For each edge of her, the walls that last hid it.
pub data RecentWalls { of_edge: List<List<Segment>> }

pub spec fn belong_to(recent: RecentWalls, stage: Stage) -> Bool {
  recent.of_edge.size == stage.body.size and every few in recent.of_edge {
    every wall in few { stage.walls.has(wall) }
  }
}

pub fn RecentWalls.new(stage: Stage) -> RecentWalls {
  claim belong_to(result, stage)

  RecentWalls { of_edge: stage.body.map(_ => List<Segment>()) }
}

pub fn RecentWalls.conceal(edit self, eye: Point, stage: Stage) -> Bool {
  proved require belong_to(self, stage)
  claim belong_to(self, stage)
  claim result == is_concealed(eye, stage)

  for i, skin in stage.body {
    if hides_all_of(eye, skin.edge, @of_edge[i]) { continue }
    :hidden_by(walls) = sight.inspect(eye, skin.edge, stage.walls) else return false
    @of_edge[i] = walls
  }

  true
}
