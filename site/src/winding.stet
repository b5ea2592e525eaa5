// The run that's under way, if there is one.
import ./day_work
import ./inspection
import ./rules/cloth { patch_length }
import ./rules/day { Job }
import ./rules/mill { Mill }
import ./rules/verdict { inspect }
import ./workshop

pub data Run {
  mill: Mill,
  // What the run is for, if it's part of a day's work.
  job: Job?,
  // How far the cloth has gone toward its next step, from 0 to 1, which lets it be drawn smoothly.
  creep: F64 = 0.0,
}

pub var current: Run? = none

pub live is_running = @current is not none
live is_threaded = workshop.editor.threading.is_tied and workshop.snags.is_empty()
pub live can_start = @is_threaded and not day_work.is_over

// A run is recorded under the threading and the speed that the page has, so it has to be using
// them.
tested claim if @current is some(run) {
  run.mill.course.path == workshop.path and run.mill.speed == workshop.speed and @is_threaded
}

// A day's bolt never goes into an order's daybook, nor an order's into a day.
tested claim if @current is some(run) { (run.job is not none) == workshop.is_at_day }

pub fn start_or_stop() {
  if @is_running { stop() } else { start() }
}

fn start() {
  if not @can_start or workshop.editor.is_dragging() { return }
  workshop.thread(it => it.cancel())
  @current = Run { mill: workshop.next_mill(), job: day_work.day?.next_job() }
  inspection.clear()
  day_work.forget_notice()
}

pub fn stop() { @current = none }

pub fn finish() {
  var run = @current.take() else return
  run.mill.run_to_end()
  if run.job is some(job) {
    if day_work.count(job, run.mill) { inspection.lay_out(take run.mill, dyed_for: job.customer) }
  } else {
    workshop.record(inspect(run.mill))
    inspection.lay_out(take run.mill)
  }
}

// A browser may keep a page that's left, and wake it on Back. It sends beforeunload as soon as the
// player sets off, though the next page may be slow to come, but some phones send only pagehide.
task stop_on_leaving {
  run while @is_running

  await Window.wait_for(["beforeunload", "pagehide"])
  stop()
}

task wind {
  run while @is_running

  var last_frame = await Window.next_frame()
  loop {
    now = await Window.next_frame()

    // A hidden tab gets no frames, and the mill waits for it.
    wind_for(min(now - last_frame, 250.0) / 1000.0)
    last_frame = now
  }
}

fn wind_for(seconds: F64) {
  edit run = @current else return

  // A real run takes minutes, so it's shown sped up, and the more so the slower it is.
  shown_speed = 180.0 + 7.0 * F64(run.mill.speed)
  run.creep += seconds * shown_speed / F64(patch_length)
  while run.creep >= 1.0 {
    run.mill.advance()
    run.creep -= 1.0
  }

  if run.mill.is_finished() { finish() }
}
