import ./samples { sample_house }

fn Editor.click(edit self, x: Int, y: Int) {
  @press(Point(x, y), 20.0)
  @release()
}

// The cloth runs right from (60, 100), then down, and then back to the left.
fn hook(stock: Int = 9) -> Editor {
  var editor = Editor(sample_house().unthreaded(), stock)
  for (x, y) in [(400, 100), (400, 200), (200, 220)] { editor.click(x, y) }
  editor
}

test "a press on the wall threads on, and a press on the cloth pulls out a roller there" {
  var editor = hook()
  editor.press(Point(200, 95), 20.0)
  editor.drag_to(Point(210, 0))
  editor.release()
  expect editor.threading.rollers
    == [Point(210, 28), Point(400, 100), Point(400, 200), Point(200, 220)]
  editor.undo()
  expect editor.threading == hook().threading
  editor.redo()
  expect editor.threading.rollers[0] == Point(210, 28)
}

test "a roller that's dragged across the cloth stays where it last could be" {
  var editor = hook()
  editor.press(Point(205, 220), 20.0)
  editor.drag_to(Point(205, 150))
  editor.drag_to(Point(205, 50))
  expect editor.refusal is some(:crossing(_)) and editor.threading.rollers[2] == Point(200, 150)
  editor.drag_to(Point(205, 160))
  expect editor.refusal is none
}

test "a canceled drag leaves nothing behind" {
  var editor = hook()
  editor.press(Point(200, 300), 20.0)
  editor.cancel()
  editor.drag_to(Point(250, 300))
  expect editor.threading == hook().threading and editor.selected is none
}

test "there are only so many rollers" {
  var editor = hook(stock: 3)
  editor.click(200, each(300, 100))
  expect editor.refusal == some(:out_of_rollers) and editor.threading == hook().threading
}

test "once the cloth is tied on, neither the wall nor a second press on the rinse changes it" {
  var editor = hook()
  roller_or_sign = each(334, 303)
  for _ in 0..2 { editor.click(768, roller_or_sign) }
  editor.click(700, 50)
  expect editor.threading.is_tied and editor.threading.rollers.size == 3
  editor.undo()
  expect not editor.threading.is_tied
}

type Step =
  | press(Point)
  | drag(Point)
  | release
  | cancel
  | remove
  | tie
  | untie
  | clear
  | undo
  | redo
  | add
  | next
  | previous
  | nudge(i8, i8)

test "no run of steps loses track of the rollers, and all of it can be undone" (steps: List<Step>) {
  var editor = hook(stock: 5)
  for step in steps {
    match step {
      :press(point) => editor.press(point, 90.0)
      :drag(point) => editor.drag_to(point)
      :release => editor.release()
      :cancel => editor.cancel()
      :remove => editor.remove_selected()
      :tie => editor.perform(:tie)
      :untie => editor.perform(:untie)
      :clear => editor.perform(:clear)
      :undo => editor.undo()
      :redo => editor.redo()
      :add => editor.add_roller()
      :next => editor.select_neighbor(1)
      :previous => editor.select_neighbor(-1)
      :nudge(x, y) => editor.nudge(x, y)
    }

    expect editor.spare_rollers() >= 0 and editor.threading.rollers.all(can_hang_at)
    if editor.selected is some(index) { expect index < editor.threading.rollers.size }
  }

  editor.release()
  while editor.can_undo() { editor.undo() }
  expect editor.threading == sample_house().unthreaded()
}
