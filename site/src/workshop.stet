// What the player is working on: an order, and a threading for it.
import ./inspection
import ./rules/cloth { Speed }
import ./rules/course { Course }
import ./rules/drips { find_drips }
import ./rules/editor { Editor }
import ./rules/orders { Order }
import ./rules/snags { find_snags }
import ./winding

pub var order = Order.milk
pub var editor = fresh_editor(:milk)
pub var speed: Speed = 20

pub live house = @order.house()
pub live path = @editor.threading.path()
pub live snags = find_snags(@house, @path)
pub live course = Course(@house, @path)
pub live drips = find_drips(@house, @course, @speed)

fn fresh_editor(chosen: Order) -> Editor { Editor(chosen.house().unthreaded(), chosen.rollers) }

pub fn open_order(chosen: Order) {
  if chosen == @order { return }
  winding.stop()
  inspection.clear()
  @order = chosen
  @editor = fresh_editor(chosen)
}

// Every change to the threading comes through here.
pub fn thread(change: fn(edit Editor)) {
  if winding.is_running { return }
  inspection.stop_tracing()
  change(edit @editor)
}

pub fn set_speed(chosen: Speed) {
  inspection.stop_tracing()
  @speed = chosen
}
