// Threading by hand: what a press, a drag or a command does to the cloth.
import extra/undo
import ./geometry { Point, Rect }
import ./house { room }
import ./threading { Change, Crossing, Threading, span }

// A press this near to a span takes hold of the cloth. A roller couldn't hang so near anyway.
const cloth_reach = 18.0

// Rollers hang at least this far from the walls, the floor and the ceiling.
const wall_gap = 14

pub type Refusal = crossing(Crossing) | out_of_rollers

// What's under the pointer.
pub type Target = roller(index: Size) | tie_point | cloth(span: Size) | wall

// `grip` is how far the roller's axle was from the pointer, so that it doesn't jump when it's held.
data Drag { before: Threading, grip: (Int, Int) }

pub type Editor {
  pub readonly threading: Threading,
  pub readonly stock: Int,
  pub readonly selected: Size? = none,
  // Why the latest attempt at a change did nothing.
  pub readonly refusal: Refusal? = none,
  drag: Drag? = none,
  history: undo.History<Threading> = undo.History<Threading>.new(),
}

pub fn Editor.new(take threading: Threading, stock: Int) -> Editor { Editor { threading, stock } }

pub fn Editor.spare_rollers(self) -> Int { @stock - @threading.rollers.size }
pub fn Editor.is_dragging(self) -> Bool { @drag is not none }
pub fn Editor.can_undo(self) -> Bool { @history.can_undo() }
pub fn Editor.can_redo(self) -> Bool { @history.can_redo() }

// A drag can still be canceled, so it doesn't count until it's let go.
pub fn Editor.settled_threading(self) -> Threading { @drag?.before else @threading }

pub fn can_hang_at(point: Point) -> Bool { hanging_place(point.x, point.y) == point }

pub fn hanging_place(x: Int, y: Int) -> Point {
  Point(
    x.clamp(room.left + wall_gap, room.right - wall_gap),
    y.clamp(room.top + wall_gap, room.bottom - wall_gap),
  )
}

// `reach` is how near to a roller counts as on it, which is further for a finger than a mouse.
pub fn Editor.target_at(self, point: Point, reach: F64) -> Target {
  var near = List<(F64, Target)>()
  for index, roller in @threading.rollers { near.push((roller.distance_to(point), :roller(index))) }
  for fixed in @threading.finish { near.push((fixed.distance_to(point), :tie_point)) }
  if nearest_within(near, reach) is some(target) { return target }
  if not @threading.is_tied and tie_sign(@threading).has(point) { return :tie_point }

  near.clear()
  path = @threading.path()
  for index in 0..min(path.size - 1, @threading.rollers.size + 1) {
    near.push((span(path, index).distance_to(point), :cloth(index)))
  }

  nearest_within(near, cloth_reach) else :wall
}

// The sign that says "Tie on here" can be pressed, as well as the roller below it.
fn tie_sign(threading: Threading) -> Rect {
  at = threading.finish[0]
  Rect(at.x - 40, at.y - 40, at.x + 40, at.y - 18)
}

fn nearest_within(targets: [(F64, Target)], reach: F64) -> Target? {
  (distance, target) = try targets.min_by(pair => pair.0)
  if distance <= reach { target } else { none }
}

pub fn Editor.press(edit self, point: Point, reach: F64) {
  @settle()
  @selected = none
  before = copy @threading
  place = hanging_place(point.x, point.y)
  match @target_at(point, reach) {
    :roller(index) => @selected = index
    :cloth(index) => @attempt(:insert(index, place))
    :wall => if not before.is_tied { @attempt(:insert(before.rollers.size, place)) }
    :tie_point => @perform(:tie)
  }

  held = @threading.rollers[@selected else return]
  @drag = Drag { before, grip: (held.x - point.x, held.y - point.y) }
}

pub fn Editor.drag_to(edit self, point: Point) {
  (x, y) = @drag?.grip else return
  index = @selected else return
  @attempt(:move(index, hanging_place(point.x + x, point.y + y)))
}

// A whole drag is one step to undo.
pub fn Editor.release(edit self) {
  drag = @drag.take() else return
  if drag.before != @threading { @history.record(drag.before) }
}

// Puts back whatever is being dragged, and lets go of the chosen roller.
pub fn Editor.cancel(edit self) {
  if @drag.take() is some(drag) { @threading = drag.before }
  @selected = none
  @refusal = none
}

pub fn Editor.perform(edit self, change: Change) {
  @settle()
  before = copy @threading
  @attempt(change)
  if before != @threading { @history.record(before) }
}

pub fn Editor.replace_threading(edit self, other: Threading) {
  @settle()
  @selected = none
  if other != @threading { @history.record(replace(edit @threading, other)) }
}

pub fn Editor.tie_or_untie(edit self) {
  @perform(if @threading.is_tied { :untie } else { :tie })
}

// Hangs a roller without a pointer: halfway along the span after the chosen one, or else just past
// the loose end.
pub fn Editor.add_roller(edit self) {
  index = @selected.map(chosen => chosen + 1) else @threading.rollers.size
  path = @threading.path()
  from = path[index]
  if path.get(index + 1) is some(to) {
    @perform(:insert(index, Point((from.x + to.x) / 2, (from.y + to.y) / 2)))
    return
  }

  for (x, y) in [(60, 0), (0, -60), (-60, 0), (0, 60)] {
    @perform(:insert(index, hanging_place(from.x + x, from.y + y)))
    if @refusal is none { return }
  }
}

// `step` is 1 for the next roller, and -1 for the one before.
pub fn Editor.select_neighbor(edit self, step: Int) {
  @settle()
  count = @threading.rollers.size
  if count == 0 { return }
  from = @selected else (if step > 0 { count - 1 } else { 0 })
  @selected = (from + step).floor_mod(count)
}

pub fn Editor.nudge(edit self, x: Int, y: Int) {
  index = @selected else return
  from = @threading.rollers[index]
  @perform(:move(index, hanging_place(from.x + x, from.y + y)))
}

pub fn Editor.remove_selected(edit self) {
  if @selected is some(index) { @perform(:remove(index)) }
}

pub fn Editor.undo(edit self) {
  @settle()
  @selected = none
  @history.undo(edit @threading)
}

pub fn Editor.redo(edit self) {
  @settle()
  @selected = none
  @history.redo(edit @threading)
}

// Ends whatever was going on, so that the next thing starts afresh.
fn Editor.settle(edit self) {
  @release()
  @refusal = none
}

fn Editor.attempt(edit self, change: Change) {
  if change is :insert(_, _) and @spare_rollers() <= 0 {
    @refusal = :out_of_rollers
    return
  }

  @threading.apply(change) catch crossing {
    @refusal = :crossing(crossing)
    return
  }

  @refusal = none
  @selected = match change {
    :insert(index, _) | :move(index, _) => index
    else => none
  }
}
