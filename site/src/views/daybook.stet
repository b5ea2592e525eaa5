// This order's latest bolts and its best one, any of which can be threaded again.
import fields
import extra/data_table { column }
import ../paint/color { color_of_shade }
import ../rules/ledger { Attempt }
import ../rules/verdict { Findings, show }
import ../winding
import ../words
import ../workshop
import ./seals { Seals }
import ./swatch { Swatch }

data Line { number: Int, speed: Int, shade: Int, fade: Int, streaks: Int, seconds: Int }
Line is fields.Fields

fn line_for(attempt: Attempt) -> Line {
  Findings { shade, fade, streaks, seconds } = attempt.findings
  Line { number: attempt.number, speed: attempt.plan.speed, shade, fade, streaks, seconds }
}

pub view Daybook() {
  live columns = [
    column("number", "Bolt"),
    column("speed", "Speed"),
    column("shade", "Shade"),
    column("fade", "Fade"),
    column("streaks", "Streaks"),
    column("seconds", "Time"),
    column("verdict", "Verdict", sortable: false, has_data: false),
    data_table.actions_column("Threading", width: 130),
  ]
  live lines = data_table.table(workshop.attempts.map(line_for), line => "{line.number}", @columns)

  <section id="daybook" class="panel">
    <h2>"The daybook"</h2>
    <data_table.Table table={@lines} label="Bolts dyed for this order">
      view cell(line, field) {
        attempt = workshop.attempts.first_where(it => it.number == line.number) else return
        <Cell attempt={attempt} field={field}/>
      }
    </data_table.Table>
  </section>
}

view Cell(attempt: Attempt, field: Str) {
  found = attempt.findings

  match field {
    "number" => {
      <span>
        "{attempt.number}"
        if workshop.best_number == attempt.number { " " <span class="badge warning">"Best"</span> }
      </span>
    }
    "speed" => "{attempt.plan.speed} cm/s"
    "shade" => <span><Swatch color={color_of_shade(found.shade)}/>" {show(found.shade)}"</span>
    "fade" => "{show(found.fade)}"
    "streaks" => "{found.streaks}"
    "seconds" => "{words.clock(found.seconds)}"
    "verdict" => {
      if workshop.order.terms().award(found) is some(count) {
        "Sold " <Seals count={count}/>
      } else {
        "Sent back"
      }
    }
    else => {
      <button
        class="small"
        aria-label="Thread again as for bolt {attempt.number}"
        disabled={winding.is_running}
        on.click={workshop.restore(attempt.plan)}
      >
        "Thread again"
      </button>
    }
  }
}
