// The winding speed, and the buttons that work the mill.
import icons { Icon }
import ../day_work
import ../inspection
import ../rules/cloth { fastest, slowest }
import ../rules/day { Day }
import ../rules/mill { run_time }
import ../rules/verdict { show }
import ../winding
import ../words
import ../workshop
import ./test_strip { TestStrip }

pub view Controls() {
  <section class="panel" aria-label="Winding">
    if day_work.day is some(day) { <NextJob day={day}/> }
    <SpeedSlider/>
    if workshop.is_at_day { <TestStrip/> }
    <div class="buttons">
      // It's one button in both states, so that it keeps the keyboard's focus.
      <button
        class.run={not winding.is_running}
        disabled={not winding.is_running and not winding.can_start}
        on.click={if is_single(event) { winding.start_or_stop() }}
      >
        <Icon name={if winding.is_running { icons.square } else { icons.play }}/>
        if winding.is_running { "Stop" } else { "Run the mill" }
      </button>
      if winding.is_running {
        <button on.click={skip()}>
          <Icon name={icons.fast_forward}/>"Skip to the bolt"
        </button>
      }
    </div>
  </section>
}

view NextJob(day: Day) {
  <p id="job" class="keep-still-line" role="status">
    if day_work.customer is some(customer) {
      "Dyeing for "
      <b>"{words.customer_name(customer)}, {show(customer.terms(day.order).shade)}"</b>
    } else {
      "The day is over: " <b>{words.score(day.score())}</b>
    }
  </p>
}

// The second half of a double click on Run would otherwise land on Stop.
fn is_single(click: PointerEvent) -> Bool { click.click_count < 2 }

// The button is about to go, so the focus moves on to the bolt, or to why it wasn't counted.
fn skip() {
  winding.finish()
  Window.focus(
    if day_work.notice is not none and inspection.bolt is none { "notice" } else { "table" }
  )
}

view SpeedSlider() {
  seconds = run_time(workshop.course, workshop.speed).ceil_div(1000)

  <div class="readout keep-still-line">
    <label for="speed">"Winding speed"</label>
    <b id="pace">"{workshop.speed} cm/s"</b>
    if winding.current is some(run) {
      <span id="estimate">
        "{words.clock(run.mill.elapsed() / 1000)} of {words.clock(seconds)}"
      </span>
    } else if workshop.editor.threading.is_tied {
      <span id="estimate" class.late={seconds > workshop.order.seconds}>
        "takes {words.clock(seconds)}"
      </span>
    }
  </div>
  <input
    id="speed"
    type="range"
    disabled={winding.is_running}
    min={slowest}
    max={fastest}
    value={workshop.speed}
    on.input={workshop.set_speed(value)}
  />
}
