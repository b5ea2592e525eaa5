// The choice between a room's order and its day's work.
import ../day_work
import ../winding
import ../words
import ../workshop

pub view WorkSwitch() {
  is_open = workshop.is_day_open(workshop.order)

  <section id="work" aria-label="Work in this room">
    <div class="segmented">
      <button aria-pressed={not workshop.is_at_day} on.click={workshop.turn_to(workshop.order)}>
        "The order"
      </button>
      <button
        aria-pressed={workshop.is_at_day}
        disabled={not is_open}
        on.click={workshop.turn_to(workshop.order, is_day: true)}
      >
        "A day’s work"
      </button>
    </div>
    <div class="record">
      <p>
        if is_open {
          "Best day: {day_work.best.map(words.score) else "none yet"}"
        } else {
          "Sell this order to open a day’s work here."
        }
      </p>
      if workshop.is_at_day {
        <button class="small" disabled={winding.is_running} on.click={day_work.start_again()}>
          "Start the day again"
        </button>
      }
    </div>
  </section>
}
