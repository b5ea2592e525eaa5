// The sheet that the order's card or the day's is written on.
pub view Paper(children: view(), ...section) {
  <section id="order" class="paper light" ...>children()</section>
}
