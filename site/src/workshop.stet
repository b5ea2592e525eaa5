// What the player is working on: an order, and a threading and a speed for it.
import storage
import ./inspection
import ./rules/cloth { Speed }
import ./rules/course { Course }
import ./rules/drips { find_drips }
import ./rules/editor { Editor }
import ./rules/ledger { Ledger, Plan, find_best }
import ./rules/orders { Order }
import ./rules/snags { find_snags }
import ./rules/verdict { Findings }
import ./winding

live saved = storage.slot("woad-mill", Ledger {})
live last_order = storage.slot("woad-mill-order", Text(Order.milk.name))

pub var order = Order.milk
pub var editor = Editor(Order.milk.house().unthreaded(), Order.milk.rollers)
pub var speed: Speed = Plan {}.speed

pub live house = @order.house()
pub live path = @editor.threading.path()
pub live snags = find_snags(@house, @path)
pub live course = Course(@house, @path)
pub live drips = find_drips(@house, @course, @speed)
pub live attempts = @saved.value.account(@order).attempts
pub live best_number = find_best(@attempts, @order.terms()).map(place => @attempts[place].number)

live plan = Plan {
  rollers: @editor.threading.rollers,
  is_tied: @editor.threading.is_tied,
  speed: @speed,
}

task resume { load(Order.from_name(@last_order.value) else :milk) }

pub fn best_sale(chosen: Order) -> Int? { @saved.value.account(chosen).best }

pub fn open_order(chosen: Order) {
  if chosen == @order { return }
  winding.stop()
  inspection.clear()
  load(chosen)
  @last_order.set(chosen.name)
}

fn load(chosen: Order) {
  draft = @saved.value.account(chosen).draft
  @order = chosen
  @editor = Editor(draft.threading(chosen), chosen.rollers)
  @speed = draft.speed
}

// Every change to the threading comes through here. Another tab may have saved since this one
// loaded, so only what has changed is saved.
pub fn thread(change: fn(edit Editor)) {
  if winding.is_running { return }
  inspection.stop_tracing()
  before = @editor.settled_threading()
  change(edit @editor)
  (current, after) = (@order, @editor.settled_threading())
  if after == before { return }
  @saved.change(it => {
    edit draft = it.open(current).draft
    draft.rollers = after.rollers
    draft.is_tied = after.is_tied
  })
}

pub fn set_speed(chosen: Speed) {
  if winding.is_running { return }
  inspection.stop_tracing()
  @speed = chosen
  current = @order
  @saved.change(it => it.open(current).draft.speed = chosen)
}

pub fn restore(earlier: Plan) {
  threading = earlier.threading(@order)
  thread(it => it.replace_threading(threading))
  set_speed(earlier.speed)
}

pub fn record(findings: Findings) {
  (current, used) = (@order, @plan)
  @saved.change(it => it.open(current).record(used, findings, current.terms()))
}
