// The days' work. It's saved apart from the orders, so that it can't change them.
import storage
import widgets/dialog
import ./inspection
import ./rules/day { Customer, Day, Days, Job }
import ./rules/ledger { Plan }
import ./rules/mill { Mill }
import ./winding
import ./words
import ./workshop

live saved = storage.slot("woad-mill-days", Days {})

// The day that the player is working at, or none if they're at the order.
pub live day: Day? = if workshop.is_at_day {
  @saved.value.find(workshop.order) else Day(workshop.order, workshop.plan)
} else {
  none
}

pub live is_over = @day?.is_over() else false
pub live best = @saved.value.find(workshop.order)?.best

// Who the bolt that's being dyed is for, or else the next one.
pub live customer = if winding.is_running {
  winding.current?.job?.customer
} else {
  @day?.next_job()?.customer
}

pub live can_take_back = not winding.is_running and @day?.vat_to_take_back_from() is not none

// Why the last thing that was tried came to nothing, or which vat a measure came back from.
pub data Notice { text: Text, is_fault: Bool = true }
pub var notice: Notice? = none

pub fn forget_notice() { @notice = none }

// Takes up the room's day, and returns its threading and speed. A new day copies the order's.
pub fn take_up(ordered: Plan) -> Plan {
  forget_notice()
  order = workshop.order
  @saved.change(it => copy it.open(order, ordered).draft)
}

// No more can be dyed in an ended day, so its last bolt is put back on a bare table to be traced.
task put_back_last_bolt {
  run while @is_over and not winding.is_running and inspection.bolt is none

  last = @day?.bolts.first() else return
  inspection.lay_out(last.replay(workshop.order) else return, dyed_for: last.customer)
}

// Every change to a day comes through here, and is made to the newest that any tab has saved.
pub fn change<R: Owned>(make_change: pure fn(edit Day) -> R) -> R {
  (order, plan) = (workshop.order, workshop.plan)
  @saved.change(it => make_change(edit it.open(order, plan)))
}

pub fn pick(chosen: Customer) { change(it => it.pick(chosen)) }

// Returns false if the bolt wasn't counted.
pub fn count(job: Job, finished: Mill) -> Bool {
  plan = workshop.plan
  (is_counted, last) = change(it => (it.count(job, plan, finished), it.last_deed()))
  if not is_counted { @notice = Notice { text: words.bolt_not_counted(last) } }
  is_counted
}

pub fn feed(vat: Size) {
  workshop.between_runs(() => {
    refusal = change(it => it.feed(vat))
    @notice = refusal.map(why => Notice { text: words.measure_refused(why, vat) })
  })
}

pub fn take_back() {
  workshop.between_runs(() => {
    vat = change(it => it.take_back())
    @notice = Notice { text: words.measure_taken_back(vat), is_fault: vat is none }
  })
}

pub action start_again() {
  skip if running

  // This isn't `between_runs`, since a player who decides to go on with the day keeps their trace.
  if winding.is_running { return }
  @saved.read_again()
  if (@day?.is_part_done() else false) and not await confirm_restart() { return }
  change(it => it.restart())
  inspection.clear()
  forget_notice()
}

fn confirm_restart() -> Bool {
  await dialog.confirm(
    "Start the day again?",
    detail: "This day is part done, so it won’t score. Your threading and speed are kept.",
    accept: "Start again",
    decline: "Go on with it",
    is_destructive: true,
  )
}
