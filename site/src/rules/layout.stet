// Where everything is on the seabed, and where it may be.
import ./angler { Angler, Joint }
import ./geometry { Point, Segment }
import ./scenery { Piece }
import ./shape { Shape }
import ./survey { Survey, is_fooled, is_true_report }
import ./verdict { Stage }
import ./watcher { Watcher }

pub const sea_width = 1200
pub const sea_height = 720

// Nothing may come this near a route, or one pebble on a watcher's nose would hide the whole sea.
pub const shy_radius = 110.0

// The rod stays this far inside the sea, so that there's always a handle to pull it back by.
const rod_margin = 12

pub data Layout { her: Angler, pieces: List<Piece>, watchers: List<Watcher> }

pub fn Layout.shapes(self) -> List<Shape> { @pieces.map(piece => piece.shape()) }

pub fn Layout.stage(self) -> Stage {
  // Every edge of every piece blocks the view, and nothing else does.
  claim every wall: Segment {
    result.walls.has(wall) == any piece in @pieces { piece.shape().edges.has(wall) }
  }

  claim result.body == @her.body() and result.lure == @her.lure()

  Stage { walls: @shapes().flat_map(shape => shape.edges), body: @her.body(), lure: @her.lure() }
}

// This is what the page shows, so it carries the three rules over to the layout's own watchers.
pub fn Layout.survey(self) -> Survey {
  claim result.reports.size == @watchers.size
  claim every i, fish in @watchers { is_true_report(result.reports[i], fish, @stage()) }
  claim result.fooled == result.reports.count(it => it.verdict is :fooled)
  claim result.is_won == (result.fooled == @watchers.size)

  Survey(@watchers, @stage())
}

pub fn Layout.is_won(self) -> Bool {
  claim result == every fish in @watchers { is_fooled(fish, @stage()) }

  survey.is_won(@watchers, @stage())
}

// Whether a shape is in the sea, is clear of the others, and gives each watcher room.
pub fn has_room(shape: Shape, others: [Shape], watchers: [Watcher]) -> Bool {
  is_in_sea(shape.low, 0)
    and is_in_sea(shape.high, 0)
    and watchers.all(fish => fish.distance(shape) >= shy_radius)
    and not others.any(other => other.overlaps(shape))
}

// Whether the link that leads to this joint is clear of the scenery, and ends outside her body.
pub fn is_link_free(her: Angler, joint: Joint, scenery: [Shape]) -> Bool {
  points = her.rod_points()
  link = Segment { from: points[joint], to: points[joint + 1] }
  is_in_sea(link.to, rod_margin)
    and not scenery.any(shape => shape.is_crossed_by(link))
    and not her.shape().contains(link.to)
}

pub fn Layout.is_legal(self) -> Bool {
  scenery = @shapes()
  for i, piece in @pieces {
    is_placed_well = if piece.kind.is_fixed {
      @watchers.all(fish => not fish.swims() or fish.distance(scenery[i]) > 0.0)
    } else {
      has_room(scenery[i], scenery[..i] + scenery[i + 1..], @watchers)
    }

    if not is_placed_well { return false }
  }

  for joint in 0..=angler.lure_joint {
    if not is_link_free(@her, joint, scenery) { return false }
  }

  has_room(@her.shape(), scenery, @watchers)
}

pub fn is_in_sea(point: Point, margin: Int) -> Bool {
  margin <= point.x <= sea_width - margin and margin <= point.y <= sea_height - margin
}
