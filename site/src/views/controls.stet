// The winding speed, and the buttons that work the mill.
import ../rules/cloth { fastest, slowest }
import ../rules/mill { run_time }
import ../words
import ../workshop

pub view Controls() {
  <section class="panel" aria-label="Winding">
    <SpeedSlider/>
  </section>
}

view SpeedSlider() {
  seconds = run_time(workshop.course, workshop.speed).ceil_div(1000)

  <div class="readout">
    <label for="speed">"Winding speed"</label>
    <b id="pace">"{workshop.speed} cm/s"</b>
    if workshop.editor.threading.is_tied {
      <span id="estimate" class.late={seconds > workshop.order.seconds}>
        "takes {words.clock(seconds)}"
      </span>
    }
  </div>
  <input
    id="speed"
    type="range"
    min={slowest}
    max={fastest}
    value={workshop.speed}
    on.input={workshop.set_speed(value)}
  />
}
