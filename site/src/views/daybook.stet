// The order's latest bolts and its best one, or the day's bolts. Any can be threaded again.
import fields
import extra/data_table { column }
import ../day_work
import ../paint/color { color_of_shade }
import ../rules/ledger { Attempt }
import ../rules/verdict { Findings, show }
import ../winding
import ../words
import ../workshop
import ./seals { Seals }
import ./swatch { Swatch }

// Only a day's bolts name their customers.
data Listed { attempt: Attempt, customer: Text = "", seals: Int?, is_best: Bool = false }

data Line {
  number: Int,
  customer: Text,
  speed: Int,
  shade: Int,
  fade: Int,
  streaks: Int,
  seconds: Int,
}

Line is fields.Fields

live entries: List<Listed> = match day_work.day {
  some(day) => day.bolts.map(bolt => {
    wanted = show(bolt.customer.terms(day.order).shade)
    Listed {
      attempt: bolt.attempt,
      customer: "{words.customer_name(bolt.customer)}, {wanted}",
      seals: bolt.seals,
    }
  })
  none => workshop.attempts.map(attempt => Listed {
    attempt,
    seals: workshop.order.terms().award(attempt.findings),
    is_best: workshop.best_number == attempt.number,
  })
}

fn line_for(bolt: Listed) -> Line {
  Attempt { number, plan, findings } = bolt.attempt
  Findings { shade, fade, streaks, seconds } = findings
  Line { number, customer: bolt.customer, speed: plan.speed, shade, fade, streaks, seconds }
}

pub view Daybook() {
  if not @entries.is_empty() {
    <Book key={workshop.is_at_day} is_day={workshop.is_at_day}/>
  }
}

view Book(is_day: Bool) {
  live columns = [
    column("number", "Bolt"),
    column("customer", "Customer", hidden: not is_day),
    column("speed", "Speed"),
    column("shade", "Shade"),
    column("fade", "Fade"),
    column("streaks", "Streaks"),
    column("seconds", "Time"),
    column("verdict", "Verdict", sortable: false, has_data: false),
    data_table.actions_column("Threading", width: 130),
  ]
  live lines = data_table.table(@entries.map(line_for), line => "{line.number}", @columns)

  <section id="daybook" class="panel">
    <h2>
      if is_day { "The day’s bolts" } else { "The daybook" }
    </h2>
    <data_table.Table
      table={@lines}
      label={if is_day { "Bolts dyed this day" } else { "Bolts dyed for this order" }}
    >
      view cell(line, field) {
        bolt = @entries.first_where(it => it.attempt.number == line.number) else return
        <Cell bolt={bolt} field={field}/>
      }
    </data_table.Table>
  </section>
}

view Cell(bolt: Listed, field: Str) {
  attempt = bolt.attempt
  found = attempt.findings

  match field {
    "number" => {
      <span>
        "{attempt.number}"
        if bolt.is_best { " " <span class="badge warning">"Best"</span> }
      </span>
    }
    "customer" => "{bolt.customer}"
    "speed" => "{attempt.plan.speed} cm/s"
    "shade" => <span><Swatch color={color_of_shade(found.shade)}/>" {show(found.shade)}"</span>
    "fade" => "{show(found.fade)}"
    "streaks" => "{found.streaks}"
    "seconds" => "{words.clock(found.seconds)}"
    "verdict" => {
      if bolt.seals is some(count) {
        "Sold " <Seals count={count}/>
      } else {
        "Sent back"
      }
    }
    else => {
      <button
        class="small"
        aria-label="Thread again as for bolt {attempt.number}"
        disabled={winding.is_running}
        on.click={workshop.restore(attempt.plan)}
      >
        "Thread again"
      </button>
    }
  }
}
