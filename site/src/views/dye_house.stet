// The picture of the dye house. The backdrop has a canvas of its own, since it seldom changes.
import browser
import ../inspection
import ../paint/backdrop { paint_backdrop }
import ../paint/marks { paint_preview }
import ../paint/pen { fit }
import ../rules/geometry { Point, house_width }
import ../rules/orders { Order }
import ../rules/wrap { Spot }
import ../scene { paint_scene }
import ../winding
import ../workshop

const mouse_reach = 20.0
const finger_pixels = 18.0

var hover: Point? = none

// The pointer that pressed last. Only its moves count, so a stray finger can't move a roller.
var pointer_id = 0

// A trace shows the threading that its bolt was dyed with, which may have been changed since.
live shows_old_threading =
  inspection.traced is not none and inspection.bolt?.mill.course.path != workshop.path

live is_idle =
  not winding.is_running and inspection.traced is none and not workshop.editor.is_dragging()

live cursor: Literal = match @hover.map(point => workshop.editor.target_at(point, mouse_reach)) {
  _ if winding.is_running => "default"
  some(:roller(_)) | some(:cloth(_)) => if workshop.editor.is_dragging() {
    "grabbing"
  } else {
    "grab"
  }
  some(_) if not workshop.editor.threading.is_tied => "pointer"
  else => "default"
}

pub view DyeHouse() {
  <div class="dye-house">
    <canvas
      id="backdrop"
      aria-hidden="true"
      on.mount={await keep_backdrop_painted(element)}
    ></canvas>
    <canvas
      id="mill"
      role="application"
      tabindex="0"
      aria-label="The dye house"
      style.cursor={@cursor}
      on.mount={await animate(element)}
      on.pointerdown={press(event)}
      on.pointermove={move(event)}
      on.pointerup={if event.id == @pointer_id { workshop.thread(it => it.release()) }}
      on.pointercancel={if event.id == @pointer_id { workshop.thread(it => it.cancel()) }}
      on.pointerleave={@hover = none}
      on.keydown={steer(event)}
    ></canvas>
  </div>
}

fn scale_of(event: PointerEvent) -> F64 { F64(house_width) / event.width }

fn point_of(event: PointerEvent) -> Point {
  Spot(event.x * scale_of(event), event.y * scale_of(event)).rounded()
}

fn press(event: PointerEvent) {
  if event.button != 0 or (workshop.editor.is_dragging() and event.id != @pointer_id) { return }
  if @shows_old_threading {
    inspection.stop_tracing()
    return
  }

  @pointer_id = event.id
  reach = if event.touch { max(mouse_reach, finger_pixels * scale_of(event)) } else { mouse_reach }
  workshop.thread(it => it.press(point_of(event), reach))
}

fn move(event: PointerEvent) {
  if not event.touch { @hover = point_of(event) }
  if event.id == @pointer_id and workshop.editor.is_dragging() {
    workshop.thread(it => it.drag_to(point_of(event)))
  }
}

fn steer(event: KeyEvent) {
  if workshop.editor.selected is none { return }
  step = if event.shift { 20 } else { 2 }
  match event.key {
    "ArrowLeft" => workshop.thread(it => it.nudge(-step, 0))
    "ArrowRight" => workshop.thread(it => it.nudge(step, 0))
    "ArrowUp" => workshop.thread(it => it.nudge(0, -step))
    "ArrowDown" => workshop.thread(it => it.nudge(0, step))
    "Delete" => workshop.thread(it => it.remove_selected())
    else => return
  }

  event.prevent_default()
}

fn keep_backdrop_painted(canvas: HTMLCanvasElement) {
  pen = canvas.get_context("2d") else return
  var painted: Order? = none
  loop {
    if fit(canvas) or painted != workshop.order { paint_backdrop(pen, workshop.house) }
    painted = workshop.order
    _ = await Window.next_frame()
  }
}

fn animate(canvas: HTMLCanvasElement) {
  pen = canvas.get_context("2d") else return
  is_still = Window.matches_media("(prefers-reduced-motion: reduce)")
  loop {
    now = await Window.next_frame()
    _ = fit(canvas)
    paint_scene(pen, if is_still { 0.0 } else { now / 1000.0 })
    if @hover is some(pointer) and @is_idle {
      paint_preview(pen, workshop.editor, pointer, mouse_reach)
    }
  }
}
