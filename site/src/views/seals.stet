// A bolt's seals, out of the three that it could have.
pub view Seals(count: Int) {
  <span class="seals" role="img" aria-label="{count} of 3 seals">
    for place in 0..3 { <span class.earned={place < count}></span> }
  </span>
}
