// The customer's letter, or in a day's work, the customers who have come.
import ../inspection
import ../paint/color { color_of_shade }
import ../rules/day { Day }
import ../rules/orders { Order }
import ../rules/verdict { Findings, Seal, Terms, shade_tolerance, show }
import ../words
import ./customers { Customers }
import ./swatch { Swatch }

table customer(order: Order) -> Str {
  :milk     => "Widow Alys, the midwife"
  :watchet  => "Tom Reed, the ferryman"
  :plunket  => "The bluecoat school"
  :azure    => "Dame Isabel, the herald"
  :coventry => "Master Onley, the draper"
  :mazarine => "The Lord Mayor’s tailor"
  :perse    => "The Queen’s wardrobe"
}

table letter(order: Order) -> Str {
  :milk     => "For swaddling. Just a breath of blue, like skimmed milk in a pail."
  :watchet  => "The color of the river on a fair morning, so they can see me coming."
  :plunket  => "Forty coats for forty scholars. They will add their own stains."
  :azure    => "A banner is seen whole, so let it be one blue from hoist to fly."
  :coventry => "They say ‘true as Coventry blue.’ Kindly don’t make liars of them."
  :mazarine => "His Worship inspects a gown through a glass. He finds everything."
  :perse    => "Her Majesty will have the sky, one hour after sunset."
}

table advice(order: Order) -> Str {
  :milk     => "One dip will do. Give it plenty of air before the rinse."
  :watchet  => "No dip goes deeper than its vat’s strength. Dip, air, and dip again."
  :plunket  => "The rinse is behind you, so the cloth has to come back over itself. Mind the drips."
  :azure    => "The little vat is strong, but soon tires and leaves the tail pale."
  :coventry => "The hatches lead to the loft. Cloth airs twice as fast at a window."
  :mazarine => "Go into the high vat at its far side, and come out underneath."
  :perse    => "This takes four good dips, and all the air in the house."
}

pub view OrderCard(order: Order, findings: Findings?) {
  <section id="order" class="paper light" aria-label="The order">
    <h2><Swatch color={color_of_shade(order.shade)}/>{order.title}</h2>
    <blockquote>"“{letter(order)}”" <cite>{customer(order)}</cite></blockquote>
    <TermList terms={order.terms()} findings={findings}/>
    <p class="advice">{advice(order)}</p>
  </section>
}

pub view DayCard(day: Day) {
  <section id="order" class="paper light day" aria-label="The day’s customers">
    <Customers day={day}/>
    if inspection.customer.map(words.customer_name) is some(name) {
      <h3>
        if inspection.bolt is none { "{name} asks for" } else { "The bolt for {name}" }
      </h3>
      <TermList terms={inspection.terms} findings={inspection.findings}/>
    }
  </section>
}

// What's asked for, each beside what the bolt on the table measured.
view TermList(terms: Terms, findings: Findings?) {
  <ul id="terms">
    <li>
      "Shade {show(terms.shade)}, within {show(shade_tolerance)} "
      if findings is some(found) {
        <Mark figure={show(found.shade)} is_met={terms.compare(found) == :exact}/>
      }
    </li>
    for seal in Seal.all {
      <li class="for-seal">
        "{demand(terms, seal)} "
        if findings is some(found) {
          <Mark figure={measurement(found, seal)} is_met={terms.is_met(seal, found)}/>
        }
      </li>
    }
  </ul>
}

fn demand(terms: Terms, seal: Seal) -> Text {
  match seal {
    :level => "Fades by {show(terms.fade)} at most"
    :clean => "No streaks"
    :prompt => "Wound within {words.clock(terms.seconds)}"
  }
}

fn measurement(findings: Findings, seal: Seal) -> Text {
  match seal {
    :level => show(findings.fade)
    :clean => "{findings.streaks}"
    :prompt => words.clock(findings.seconds)
  }
}

view Mark(figure: Str, is_met: Bool) {
  <b class.met={is_met}>
    "{figure} " if is_met { "✓" } else { "✗" }
  </b>
}
