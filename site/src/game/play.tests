import ../rules/shape { Pose }
import ./atlas { down_the_lane, dropped_anchor, first_light, front_and_back, lean_times, start_of }

const slab = Thing.piece(0)
const start = start_of(first_light)

// The slab lies at (660, 580), and is picked up a little off its center.
fn dragging_the_slab_to(x: F64, y: F64) -> Play {
  var play = Play(first_light)
  play.grab(slab, :pulling, Vec(665.0, 570.0))
  play.drag_to(Vec(x + 5.0, y - 10.0))
  play
}

test "a scene isn't won until the player lets go, and then nothing moves" {
  var play = dragging_the_slab_to(540.0, 400.0)
  expect play.layout.survey().is_won and not play.is_won()
  play.release(hints_shown: 0)
  play.turn(slab, 90)
  play.undo()
  play.grab(:her, :pulling, Vec(330.0, 400.0))
  expect play.is_won() and pose_of(play.layout, slab) == Pose(540, 400, 90)
}

test "a whole drag is one step to undo" {
  var play = dragging_the_slab_to(700.0, 600.0)
  play.drag_to(Vec(805.0, 590.0))
  play.release(hints_shown: 0)
  play.undo()
  expect play.layout == start and not play.can_undo()
  play.redo()
  expect pose_of(play.layout, slab) == Pose(800, 600, 90)
}

test "a canceled drag, or one that ends where it began, leaves no trace" {
  var play = dragging_the_slab_to(700.0, 600.0)
  if each(true, false) { play.cancel() } else { play.drag_to(Vec(665.0, 570.0)) }
  play.release(hints_shown: 0)
  expect play.layout == start and not play.can_undo()
}

test "the rod springs back once a piece has passed" {
  var play = dragging_the_slab_to(440.0, 200.0)
  expect play.layout.her != start.her
  play.drag_to(Vec(700.0, 150.0))
  expect play.layout.her == start.her
}

test "a handle turns its piece by the angle that it's swung through" {
  var play = Play(first_light)
  play.grab(slab, :turning, Vec(660.0, 480.0))
  play.drag_to(Vec(760.0, 480.0))
  expect pose_of(play.layout, slab) == Pose(660, 580, 135)
}

test "nudges are undone a thing at a time, and so is starting over" {
  var play = Play(first_light)
  for _ in 0..3 { play.turn(slab, 10) }
  for _ in 0..3 { play.shift(:her, Vec(-5.0, 0.0)) }
  play.start_over()
  play.undo()
  expect play.layout.her.pose == Pose(315, 400, 0)
  play.undo()
  expect play.layout.her == start.her and pose_of(play.layout, slab).angle == 120
}

test "twenty small steps move the lure twenty units" {
  var play = Play(front_and_back)
  goal = Vec.at(play.layout.her.lure()) + Vec(0.0, -20.0)
  for _ in 0..20 { play.shift(:joint(2), Vec(0.0, -1.0)) }
  expect Vec.at(play.layout.her.lure()).distance(goal) < 1.5
}

// Hauling the slab from its start to `winning` wins, and hauling anything to `crowded` runs it into
// Pip's ring.
table Haul | x: F64 | y: F64 {
  nowhere  | 0.0    | 0.0
  aside    | 40.0   | 10.0
  crowded  | 340.0  | -200.0
  winning  | -120.0 | -180.0
}

type Subject = her | lure | slab

type Action =
  | grab(Subject)
  | haul(Haul)
  | release
  | cancel
  | shift(Subject, Haul)
  | turn(Subject)
  | undo
  | redo
  | start_over

type Actions = List<Action> where it.size <= 40

table thing_for(subject: Subject) -> Thing {
  :her  => :her
  :lure => :joint(2)
  :slab => slab
}

fn act(edit play: Play, action: Action) {
  match action {
    :grab(subject) => play.grab(thing_for(subject), :pulling, Vec(0.0, 0.0))
    :haul(haul) => play.drag_to(Vec(haul.x, haul.y))
    :release => play.release(hints_shown: 0)
    :cancel => play.cancel()
    :shift(subject, haul) => play.shift(thing_for(subject), Vec(haul.x, haul.y))
    :turn(subject) => play.turn(thing_for(subject), 40)
    :undo => play.undo()
    :redo => play.redo()
    :start_over => play.start_over()
  }
}

// All the layouts that the player has come to rest at, and which of them they're at now.
data Model { stops: List<Layout>, at: Int = 0, dragged: Layout? = none, nudged: Subject? = none }

fn Model.layout(self) -> Layout { @dragged else @stops[@at] }

// Where a move ends up is for moves.tests, so the model is told that as `outcome`.
fn Model.act(edit self, action: Action, outcome: Layout) {
  if @dragged is some(dragged) {
    if action is :release { @stop_at(dragged) }
    if action is :release | :cancel { @dragged = none }
    if action is :haul(_) { @dragged = outcome }
    return
  }

  if @layout().survey().is_won { return }
  match action {
    :grab(_) => @dragged = @layout()
    :shift(subject, _) | :turn(subject) => if outcome != @layout() {
      if @nudged == subject { @stops[@at] = outcome } else { @stop_at(outcome) }
      @nudged = subject
    }
    :undo => @go_to(@at - 1)
    :redo => @go_to(@at + 1)
    :start_over => @stop_at(start)
    :haul(_) | :release | :cancel => {}
  }
}

fn Model.stop_at(edit self, layout: Layout) {
  @nudged = none
  if layout == @stops[@at] { return }
  @stops = @stops[..@at + 1] + [layout]
  @at += 1
}

fn Model.go_to(edit self, at: Int) {
  if 0 <= at < @stops.size { (@at, @nudged) = (at, none) }
}

fn check_run(actions: [Action]) {
  var play = Play(first_light), model = Model { stops: [start] }
  for action in actions {
    act(edit play, action)
    model.act(action, play.layout)
    is_won = model.dragged is none and model.layout().survey().is_won
    expect play.layout == model.layout() and play.is_won() == is_won
    expect play.can_undo() == (model.at > 0 and not is_won)
    expect play.can_redo() == (model.at + 1 < model.stops.size and not is_won)
  }
}

test "any run of actions agrees with a plain list of layouts" (actions: Actions) {
  check_run(actions + [:release, :undo, :undo, :redo])
}

test "a nudge that follows any other action is undone as the model says" {
  nudge = Action.turn(:slab)
  between: List<Action> = match each(0..5) {
    0 => [:undo]
    1 => [:undo, :redo]
    2 => [:start_over]
    3 => [:grab(:her), :haul(:aside), :release]
    else => [:grab(:her), :haul(:aside), nudge, :start_over, :undo, :cancel]
  }

  check_run([nudge] + between + [nudge, :undo, :undo, :redo])
}

fn begin_drag(edit play: Play, thing: Thing, x: F64, y: F64) {
  play.grab(thing, :pulling, Vec.at(pose_of(play.layout, thing).at))
  play.drag_to(Vec(x, y))
}

test "in Dropped Anchor, the anchor only snaps once it's let go" {
  var play = Play(dropped_anchor)
  begin_drag(edit play, :piece(0), 920.0, 541.0)
  expect play.layout.pieces[0].pose == Pose(920, 541, 330)
  play.release(hints_shown: 2)
  expect play.layout.pieces[0].pose == Pose(911, 529, 324)
}

test "a drag that snaps back to where it began leaves no step to undo" {
  var play = Play(first_light)
  begin_drag(edit play, :her, 335.0, 405.0)
  play.release(hints_shown: 1)
  expect play.layout == start and not play.can_undo()
}

// She starts on her outline in the first scene, and so does her rod.
test "a drag of any joint snaps the whole rod, but a click on one doesn't" {
  var play = Play(first_light)
  joint = Thing.joint(each(0, 1, 2))
  play.turn(:joint(2), 5)
  (bent, at) = (play.layout, Vec.at(pose_of(play.layout, joint).at))
  begin_drag(edit play, joint, at.x, at.y)
  play.release(hints_shown: 1)
  expect play.layout == bent and bent != start
  begin_drag(edit play, joint, at.x - 3.0, at.y - 3.0)
  play.release(hints_shown: 1)
  expect play.layout == start
}

test "in Lean Times, the hull fools three while it's dragged, and wins by snapping" {
  var play = Play(lean_times)
  play.restore(Layout { ..play.layout, her: play.scene.answer.her })
  play.turn(:piece(0), -3)
  begin_drag(edit play, :piece(0), 590.0, 397.0)
  expect play.layout.pieces[0].pose == Pose(590, 397, 357) and play.layout.survey().fooled == 3
  play.release(hints_shown: 2)
  expect play.layout.pieces[0].pose == Pose(586, 385, 5) and play.is_won()
}

test "in First Light, a slab that wins near its outline stays there, and one that doesn't snaps" {
  (y, lands_at, is_won) = each((414.0, 414, true), (390.0, 400, false))
  var play = Play(first_light)
  begin_drag(edit play, :her, 330.0, 460.0)
  play.release(hints_shown: 0)
  begin_drag(edit play, slab, 540.0, y)
  expect play.layout.survey().is_won == is_won
  play.release(hints_shown: 2)
  expect pose_of(play.layout, slab) == Pose(540, lands_at, 90) and play.is_won() == is_won
}

test "a slab that wins stays there, even though its outline would have won too" {
  var play = dragging_the_slab_to(545.0, 405.0)
  play.release(hints_shown: 2)
  expect pose_of(play.layout, slab) == Pose(545, 405, 90) and play.is_won()
}

test "in Down the Lane, a boulder that wins near its outline stays there" {
  (boulder, lure) = (Thing.piece(0), Thing.joint(2))
  var play = Play(down_the_lane)
  play.turn(:her, -10)
  begin_drag(edit play, :her, 93.0, 573.0)
  play.release(hints_shown: 0)
  expect play.layout.her.pose == Pose(93, 573, 170)
  play.grab(lure, :pulling, Vec(12.0, 494.0))
  play.drag_to(Vec(94.0, 400.0))
  play.release(hints_shown: 0)
  play.turn(boulder, 225)
  begin_drag(edit play, boulder, 262.0, 513.0)
  expect play.layout.survey().is_won
  play.release(hints_shown: 2)
  expect pose_of(play.layout, boulder) == Pose(262, 513, 245) and play.is_won()
}
