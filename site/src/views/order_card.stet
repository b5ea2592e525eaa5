// The letter that an order came in, and its terms.
import ../paint/color { color_of_shade }
import ../rules/orders { Order }
import ../rules/verdict { Findings }
import ./paper { Paper }
import ./swatch { Swatch }
import ./term_list { TermList }

table sender(order: Order) -> Str {
  :milk     => "Widow Alys, the midwife"
  :watchet  => "Tom Reed, the ferryman"
  :plunket  => "The bluecoat school"
  :azure    => "Dame Isabel, the herald"
  :coventry => "Master Onley, the draper"
  :mazarine => "The Lord Mayor’s tailor"
  :perse    => "The Queen’s wardrobe"
}

table letter(order: Order) -> Str {
  :milk     => "For swaddling. Just a breath of blue, like skimmed milk in a pail."
  :watchet  => "The color of the river on a fair morning, so they can see me coming."
  :plunket  => "Forty coats for forty scholars. They will add their own stains."
  :azure    => "A banner is seen whole, so let it be one blue from hoist to fly."
  :coventry => "They say ‘true as Coventry blue.’ Kindly don’t make liars of them."
  :mazarine => "His Worship inspects a gown through a glass. He finds everything."
  :perse    => "Her Majesty will have the sky, one hour after sunset."
}

table advice(order: Order) -> Str {
  :milk     => "One dip will do. Give it plenty of air before the rinse."
  :watchet  => "No dip goes deeper than its vat’s strength. Dip, air, and dip again."
  :plunket  => "The rinse is behind you, so the cloth has to come back over itself. Mind the drips."
  :azure    => "The little vat is strong, but soon tires and leaves the tail pale."
  :coventry => "The hatches lead to the loft. Cloth airs twice as fast at a window."
  :mazarine => "Go into the high vat at its far side, and come out underneath."
  :perse    => "This takes four good dips, and all the air in the house."
}

pub view OrderCard(order: Order, findings: Findings?) {
  <Paper aria-label="The order">
    <h2><Swatch color={color_of_shade(order.shade)}/>{order.title}</h2>
    <blockquote>"“{letter(order)}”" <cite>{sender(order)}</cite></blockquote>
    <TermList terms={order.terms()} findings={findings}/>
    <p class="advice">{advice(order)}</p>
  </Paper>
}
