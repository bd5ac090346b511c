// One attempt at a scene: the drag that's under way, the steps to undo, and whether it's won.
import extra/undo
import ../rules/layout { Layout }
import ../rules/moves { Move, Thing, is_same_puzzle, moved, pose_of }
import ../rules/shape { degrees }
import ../rules/snap { has_landed, is_close_enough, landing, snapped }
import ../rules/survey { is_fooled }
import ../rules/vec { Vec }
import ./numbering { SceneNumber, number_after, scene_numbered }
import ./scene { Scene, hints_needed }

pub type Grip = pulling | turning

// `from` is where the pointer went down, and `before` is how things lay then.
pub data Drag { thing: Thing, grip: Grip, from: Vec, before: Layout }

// No claim can look inside a History, so each step in it carries its own.
type Step { number: SceneNumber, layout: Layout }
  claim is_allowed(@layout, scene_numbered(@number))

pub type Play {
  pub readonly number: SceneNumber,
  pub readonly scene: Scene,
  pub readonly layout: Layout,
  pub readonly drag: Drag? = none,
  history: undo.History<Step> = undo.History<Step>.new(),
  last_nudged: Thing? = none,
}
  claim @scene == scene_numbered(@number)
  claim is_allowed(@scene.start, @scene) and is_allowed(@layout, @scene)
  claim if @drag is some(drag) { is_allowed(drag.before, @scene) }
  claim every method { @number == old @number }

  // However long a drag goes on, it remembers how things lay when it began.
  claim every pub method {
    if @drag is some(drag) { drag.before == old (@drag?.before else @layout) }
  }

  // However a drag that fools every watcher ends, it wins just as it lies, or is canceled.
  claim every pub method {
    if old @layout.is_won() and @drag is none {
      @layout == old @layout or @layout == old @resting_layout()
    }
  }

  // Nothing that the player does can change a scene that's been won.
  claim every pub method {
    if old @is_won() { identical(self, old self) }
  }

fn is_allowed(layout: Layout, scene: Scene) -> Bool {
  layout.is_legal() and is_same_puzzle(scene.start, layout)
}

pub fn Play.new(number: SceneNumber) -> Play {
  claim result.number == number and result.layout == result.scene.start
  claim result.drag is none and not result.is_won()

  scene = scene_numbered(number)
  if not scene.start.is_legal() { panic("a scene has to start legally") }
  if scene.start.is_won() { panic("a scene can't start out won") }
  Play { number, scene, layout: scene.start }
}

pub fn Play.next_number(self) -> SceneNumber { number_after(@number) }

// The watchers wait for a drag to end, so nobody wins by dragging a rock past the right place.
pub fn Play.is_won(self) -> Bool {
  claim result
    == (@drag is none and every fish in @layout.watchers { is_fooled(fish, @layout.stage()) })

  @drag is none and @layout.is_won()
}

fn Play.is_idle(self) -> Bool { @drag is none and not @is_won() }

// How things lay when the player last let go.
pub fn Play.resting_layout(self) -> Layout { @drag?.before else @layout }

// Takes up a saved layout. Another version of the page may have saved it, so it has to suit this
// scene, and leave the winning to the player.
pub fn Play.restore(edit self, saved: Layout) {
  spec suits = is_allowed(saved, old @scene) and not saved.is_won()
  claim @layout == if old @is_idle() and suits { saved } else { old @layout }

  if @is_idle() and is_allowed(saved, @scene) and not saved.is_won() { @layout = saved }
}

pub fn Play.grab(edit self, thing: Thing, grip: Grip, from: Vec) {
  if @is_idle() { @drag = Drag { thing, grip, from, before: @layout } }
}

pub fn Play.drag_to(edit self, pointer: Vec) {
  claim snapped never called

  drag = @drag else return
  resting_rod = if drag.thing is :joint(_) { none } else { some(drag.before.her.rod) }
  @layout = moved(@layout, drag.thing, drag.move_to(pointer), resting_rod: resting_rod)
}

fn Drag.move_to(self, pointer: Vec) -> Move {
  pose = pose_of(@before, @thing)
  center = Vec.at(pose.at)
  match @grip {
    :pulling => :pull((center + pointer - @from).nearest_point())
    :turning =>
      :turn(degrees(pose.angle + (pointer - center).degrees() - (@from - center).degrees()))
  }
}

// The snap is part of the drag, so they're undone together.
pub fn Play.release(edit self, hints_shown: Int) {
  claim @drag is none

  // Nobody who has fooled every watcher loses that by letting go.
  claim if old @layout.is_won() { @is_won() and @layout == old @layout }

  // Nothing moves unless a snap is due, and then it lands exactly on its part of the answer.
  spec is_due = is_snap_due(old self, hints_shown)
  claim @layout == old @layout
    or (is_due
      and old @drag is some(drag)
      and has_landed(@layout, drag.thing, @scene.all_outlines()))

  // A snap that's due does happen if there's room, with the rod bent as the rules say.
  claim if is_due and old @drag is some(drag) {
    @scene.outlines(hints_shown) is some(showing)
      and @layout == landing(old @layout, drag.thing, showing, drag.before.her.rod)
  }

  drag = @drag.take() else return
  if @layout != drag.before
      and @scene.outlines(hints_shown) is some(outlines)
      and not @layout.is_won() {
    @layout = snapped(@layout, drag.thing, outlines, drag.before.her.rod)
  }

  @remember(drag.before)
}

spec fn is_snap_due(play: Play, hints_shown: Int) -> Bool {
  drag = play.drag else return false
  if play.layout == drag.before { return false }  // It was a click, or it changed nothing.
  if play.layout.is_won() { return false }  // A drag that wins stays where it's let go.
  if hints_shown < hints_needed(drag.thing) { return false }  // Its outline isn't showing.
  is_close_enough(play.layout, drag.thing, play.scene.all_outlines())
}

// Puts back whatever was being dragged.
pub fn Play.cancel(edit self) {
  claim @drag is none and @layout == old (@drag?.before else @layout)

  if @drag.take() is some(drag) { @layout = drag.before }
}

pub fn Play.shift(edit self, thing: Thing, offset: Vec) {
  @nudge(thing, :pull((Vec.at(pose_of(@layout, thing).at) + offset).nearest_point()))
}

pub fn Play.hop(edit self, thing: Thing, direction: Vec) {
  if moves.far_side(@layout, thing, direction) is some(at) { @nudge(thing, :pull(at)) }
}

// A positive angle is clockwise. Her rod's angles are in her own drawing, which may be mirrored.
pub fn Play.turn(edit self, thing: Thing, angle: Int) {
  change = if thing is :joint(_) and @layout.her.is_mirrored() { -angle } else { angle }
  @nudge(thing, :turn(degrees(pose_of(@layout, thing).angle + change)))
}

// A run of nudges to one thing is a single step to undo.
fn Play.nudge(edit self, thing: Thing, move: Move) {
  claim snapped never called

  if not @is_idle() { return }
  before = @layout
  @layout = moved(before, thing, move)
  if before == @layout or @last_nudged == thing { return }
  @remember(before)
  @last_nudged = thing
}

fn Play.remember(edit self, before: Layout) {
  proved require is_allowed(before, @scene)

  if before != @layout { @history.record(Step { number: @number, layout: before }) }
  @last_nudged = none
}

// Starting over can be undone too.
pub fn Play.start_over(edit self) {
  if not @is_idle() { return }
  before = replace(edit @layout, @scene.start)
  @remember(before)
}

pub fn Play.can_undo(self) -> Bool { @history.can_undo() and not @is_won() }
pub fn Play.can_redo(self) -> Bool { @history.can_redo() and not @is_won() }

pub fn Play.undo(edit self) {
  var step = Step { number: @number, layout: @layout }
  if @is_idle() and @history.undo(edit step) { @go_to(step) }
}

pub fn Play.redo(edit self) {
  var step = Step { number: @number, layout: @layout }
  if @is_idle() and @history.redo(edit step) { @go_to(step) }
}

fn Play.go_to(edit self, step: Step) {
  require step.number == @number

  @layout = step.layout
  @last_nudged = none
}
