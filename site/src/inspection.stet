// The finished bolt that's on the table. It stays there while the player rethreads.
import ./day_work
import ./rules/cloth { patch_count }
import ./rules/day { Customer }
import ./rules/mill { Mill }
import ./rules/tracing { nearby_stain, streaked_patches }
import ./rules/verdict { inspect }
import ./workshop

const unrolling_milliseconds = 1500.0

// A finished run, which has the cloth and all that happened to it, and in a day's work, who it was
// dyed for.
pub data Dyed { mill: Mill, customer: Customer? }

pub var bolt: Dyed? = none

// How much of it has been unrolled, from 0 to 1.
pub var unrolled = 0.0

// A patch is traced while the pointer is over it, and stays traced if it's pressed.
var hovered: Int? = none
var pinned: Int? = none

pub live traced = if @hovered is none { @pinned } else { @hovered }
pub live findings = @bolt.map(dyed => inspect(dyed.mill))
pub live streaks = @bolt.map(dyed => streaked_patches(dyed.mill)) else []

// A bolt keeps its own customer's swatch and terms, whoever has been picked since.
pub live customer = if @bolt is some(dyed) { dyed.customer } else { day_work.customer }
pub live terms = @customer?.terms(workshop.order) else workshop.order.terms()

pub fn lay_out(take finished: Mill, dyed_for: Customer? = none) {
  @bolt = Dyed { mill: finished, customer: dyed_for }
  unroll()
}

pub fn clear() {
  unroll.stop()
  stop_tracing()
  @bolt = none
  @unrolled = 0.0
}

action unroll() {
  restart if running

  @unrolled = if Window.matches_media("(prefers-reduced-motion: reduce)") { 1.0 } else { 0.0 }
  started = await Window.next_frame()
  while @unrolled < 1.0 {
    now = await Window.next_frame()
    remaining = max(1.0 - (now - started) / unrolling_milliseconds, 0.0)
    @unrolled = 1.0 - remaining * remaining
  }
}

pub fn hover(patch: Int?) {
  if @bolt is not none { @hovered = patch }
}

pub fn pin(patch: Int) {
  if @bolt is none { return }
  @pinned = patch.clamp(0, patch_count - 1)
  @hovered = none
}

pub fn stop_tracing() {
  @pinned = none
  @hovered = none
}

pub fn patch_meant(pointed: Int) -> Int {
  dyed = @bolt else return pointed
  nearby_stain(dyed.mill, pointed) else pointed
}

pub fn trace_next_streak() {
  from = @traced else -1
  pin(@streaks.first_where(streak => streak > from) else (@streaks.first() else return))
}

pub fn trace_previous_streak() {
  from = @traced else patch_count
  pin(@streaks.last_where(streak => streak < from) else (@streaks.last() else return))
}
