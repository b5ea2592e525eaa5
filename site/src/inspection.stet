// The finished bolt that's on the table. It stays there while the player rethreads.
import ./rules/mill { Mill }
import ./rules/verdict { inspect }

const unrolling_milliseconds = 1500.0

// The finished run, which has the cloth and all that happened to it.
pub var bolt: Mill? = none

// How much of it has been unrolled, from 0 to 1.
pub var unrolled = 0.0

pub live findings = @bolt.map(inspect)

pub fn lay_out(take finished: Mill) {
  @bolt = finished
  unroll()
}

pub fn clear() {
  unroll.stop()
  @bolt = none
  @unrolled = 0.0
}

action unroll() {
  restart if running

  @unrolled = if Window.matches_media("(prefers-reduced-motion: reduce)") { 1.0 } else { 0.0 }
  started = await Window.next_frame()
  while @unrolled < 1.0 {
    now = await Window.next_frame()
    remaining = max(1.0 - (now - started) / unrolling_milliseconds, 0.0)
    @unrolled = 1.0 - remaining * remaining
  }
}
