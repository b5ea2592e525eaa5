// The customers who have come in a day's work, and the terms of the one that a bolt is for.
import ../inspection
import ../rules/day { Day }
import ../words
import ./customers { Customers }
import ./paper { Paper }
import ./term_list { TermList }

pub view DayCard(day: Day) {
  <Paper class="day" aria-label="The day’s customers">
    <Customers day={day}/>
    if inspection.customer.map(words.customer_name) is some(name) {
      <h3>
        if inspection.bolt is none { "{name} asks for" } else { "The bolt for {name}" }
      </h3>
      <TermList terms={inspection.terms} findings={inspection.findings} is_compact={true}/>
    }
  </Paper>
}
