// The test strip, beside the swatch of the customer who's been picked.
import ../day_work
import ../paint/color { color_of, color_of_shade }
import ../rules/verdict { show, to_tenths }
import ../strip
import ../workshop
import ./swatch { Swatch }

pub view TestStrip() {
  <div class="test">
    <button class="small" disabled={not strip.can_dip} on.click={strip.dip()}>"Dip a strip"</button>
    <p id="strip" role="status">
      if strip.dipped is some(dye) and day_work.customer is some(customer) {
        wanted = customer.terms(workshop.order).shade
        <span>"Swatch " <b>{show(wanted)}</b></span>
        <span class="cloth">
          <Swatch color={color_of_shade(wanted)}/>
          <Swatch color={color_of(dye)}/>
        </span>
        <span>"Strip " <b>{show(to_tenths(dye.blue))}</b></span>
      }
    </p>
  </div>
}
