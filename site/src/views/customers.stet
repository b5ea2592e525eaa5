// The day's customers, any of whom can be picked while they wait.
import ../day_work
import ../paint/color { color_of_shade }
import ../rules/day { Customer, Day }
import ../rules/verdict { show }
import ../winding
import ../words
import ./seals { Seals }
import ./swatch { Swatch }

pub view Customers(day: Day) {
  <div id="customers" role="group" aria-label="Customers">
    for customer in Customer.all {
      shade = customer.terms(day.order).shade
      <button
        aria-pressed={day_work.customer == customer}
        disabled={winding.is_running or day.is_over() or not day.is_waiting(customer)}
        on.click={day_work.pick(customer)}
      >
        <Swatch color={color_of_shade(shade)}/>
        <b>"{words.customer_name(customer)} "</b>
        <small>
          "{show(shade)} "
          if day.seals_from(customer) is some(count) {
            "served " <Seals count={count}/>
          } else {
            "waiting"
          }
        </small>
      </button>
    }
  </div>
}
