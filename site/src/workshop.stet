// What the player is working on: an order or its room's day, and a threading and a speed for that.
import storage
import ./day_work
import ./inspection
import ./rules/cloth { Speed }
import ./rules/course { Course }
import ./rules/drips { find_drips }
import ./rules/editor { Editor }
import ./rules/ledger { Ledger, Plan, find_best }
import ./rules/mill { Mill }
import ./rules/orders { Order }
import ./rules/snags { find_snags }
import ./rules/threading { Threading }
import ./rules/verdict { Findings }
import ./winding

live saved = storage.slot("woad-mill", Ledger {})
live last_order = storage.slot("woad-mill-order", Text(Order.milk.name))
live was_at_day = storage.slot("woad-mill-at-day", false)

pub var order = Order.milk
pub var is_at_day = false
pub var editor = Editor(Order.milk.house().unthreaded(), Order.milk.rollers)
pub var speed: Speed = Plan {}.speed

pub live house = @order.house()
pub live liquors = day_work.day?.vats else @house.fresh_liquors()
pub live path = @editor.threading.path()
pub live snags = find_snags(@house, @path)
pub live course = Course(@house, @path)
pub live drips = find_drips(@house, @course, @speed)
pub live attempts = @saved.value.account(@order).attempts
pub live best_number = find_best(@attempts, @order.terms()).map(place => @attempts[place].number)

pub live plan = Plan {
  rollers: @editor.threading.rollers,
  is_tied: @editor.threading.is_tied,
  speed: @speed,
}

task resume {
  load(Order.from_name(@last_order.value) else :milk, @was_at_day.value)
}

// A run and a test strip both start from this, so that the strip shows what the run would do.
pub fn next_mill() -> Mill { Mill(@house, @path, @speed, vats: @liquors) }

pub fn best_sale(chosen: Order) -> Int? { @saved.value.account(chosen).best }

pub fn is_day_open(chosen: Order) -> Bool { best_sale(chosen) is not none }

pub fn open_order(chosen: Order) {
  if chosen != @order { turn_to(chosen) }
}

pub fn turn_to(chosen: Order, is_day: Bool = false) {
  if chosen == @order and is_day == @is_at_day { return }
  winding.stop()
  inspection.clear()
  load(chosen, is_day)
  @last_order.set(chosen.name)
  @was_at_day.set(is_day)
}

fn load(chosen: Order, is_day: Bool) {
  @order = chosen
  @is_at_day = is_day and is_day_open(chosen)
  ordered = @saved.value.account(chosen).draft
  draft = if @is_at_day { day_work.take_up(ordered) } else { ordered }
  @editor = Editor(draft.threading(chosen), chosen.rollers)
  @speed = draft.speed
}

// The plan and the vats are changed through here. A run needs them as they were when it began, so
// nothing is done during one. A trace shows them as they once were, which would hide the change.
pub fn between_runs(work: fn()) {
  if winding.is_running { return }
  inspection.stop_tracing()
  work()
}

// Most gestures leave the threading as it was, and those save nothing.
pub fn thread(change: fn(edit Editor)) {
  between_runs(() => {
    before = @editor.settled_threading()
    change(edit @editor)
    after = @editor.settled_threading()
    if after != before { save(threading: after) }
  })
}

pub fn set_speed(chosen: Speed) {
  between_runs(() => {
    @speed = chosen
    save(speed: chosen)
  })
}

// The player has asked for the whole plan, so it's all saved, even if this tab shows it already.
pub fn restore(earlier: Plan) {
  between_runs(() => {
    threading = earlier.threading(@order)
    @editor.replace_threading(threading)
    @speed = earlier.speed
    save(threading: threading, speed: earlier.speed)
  })
}

// Another tab may have saved since this one loaded, so this saves only the parts that it's given.
fn save(threading: Threading? = none, speed: Speed? = none) {
  current = @order
  if @is_at_day {
    day_work.change(it => it.change_draft(draft => draft.amend(threading, speed)))
  } else {
    @saved.change(it => it.open(current).draft.amend(threading, speed))
  }
}

pub fn record(findings: Findings) {
  (current, used) = (@order, @plan)
  @saved.change(it => it.open(current).record(used, findings, current.terms()))
}
