// What the customer says about the bolt on the table.
import icons { Icon }
import ../rules/mill { Mill }
import ../rules/orders { Order }
import ../rules/verdict { Findings, Terms, rinsed_out, show }
import ../workshop
import ./seals { Seals }

pub view Report(terms: Terms, bolt: Mill, findings: Findings) {
  miss = show((findings.shade - terms.shade).abs())

  <section id="report" class="panel" role="status">
    match terms.award(findings) {
      some(seals) => {
        <Sale seals={seals}/>
        if not workshop.is_at_day { <Onward order={workshop.order}/> }
      }
      none if terms.compare(findings) == :too_deep => {
        <h2>"Sent back: {miss} too deep"</h2>
        <p>"Wind faster, or shorten a dip."</p>
      }
      none => {
        <h2>"Sent back: {miss} too pale"</h2>
        <p>
          "The rinse took {show(rinsed_out(bolt))} that hadn’t aired. "
          "Wind slower, or thread more dip and air."
        </p>
      }
    }
  </section>
}

view Sale(seals: Int) {
  <h2>
    if seals == 3 { "Sold, and faultless" } else { "Sold: a true match" }
    <Seals count={seals}/>
  </h2>
}

view Onward(order: Order) {
  if order.next() is some(next) {
    <button on.click={workshop.open_order(next)}>
      "Next order"<Icon name={icons.arrow_right}/>
    </button>
  } else {
    <p>"There is no deeper blue. You are a master of the mill."</p>
  }
}
