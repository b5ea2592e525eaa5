// What the day has left: its cloth, its woad and the strength of its vats.
import browser
import ../day_work
import ../rules/day { Day, measure }
import ../rules/dye { Liquor }
import ../rules/house { vat_letter }
import ../winding
import ../words

pub view Stores(day: Day) {
  <section id="stores" class="panel" aria-label="Cloth, woad and vats">
    <p id="stock">
      "Cloth for {day.cloth_left().with_noun("bolt", "bolts")} · "
      "{day.woad_left().with_noun("measure", "measures")} of woad"
    </p>
    for index, fresh in day.order.house().fresh_liquors() key index {
      <div class="vat">
        <span>
          "Vat {vat_letter(index)} " <b>{words.strength(day.vats[index])}</b>
          " of {words.strength(fresh)} "
          <small>"+{words.strength(Liquor { ..fresh, dye: measure })} a feed"</small>
        </span>
        <button
          class="small"
          disabled={winding.is_running or day.is_over()}
          on.click={day_work.feed(index)}
        >
          "Feed vat {vat_letter(index)}"
        </button>
      </div>
    }
    <button
      id="take-back"
      class="small"
      disabled={not day_work.can_take_back}
      on.click={take_back()}
    >
      "Take back a measure"
    </button>
    <p id="notice" role="status" tabindex="-1" class.fault={day_work.notice?.is_fault else false}>
      {day_work.notice?.text else ""}
    </p>
    <Prop/>
  </section>
}

// A page that's scrolled to its end slides down if it gets shorter, as it does when a message goes.
// So while the panel is in sight, this reaches from its top to the screen's foot, and holds it up.
view Prop() {
  var height = 0.0

  task follow_screen {
    loop {
      await next_draw()
      top = document.element("#prop").get_bounding_client_rect().top
      is_passed = document.element("#stores").get_bounding_client_rect().bottom <= 0.0

      // Some phones can be pulled past the page's end, which mustn't lengthen it.
      foot = min(window.inner_height, F64(document.element("html").scroll_height) - window.scroll_y)
      @height = if is_passed or window.scroll_y <= 0.0 { 0.0 } else { max(foot - top, 0.0) }
      await Window.wait_for(["scroll", "resize"])
    }
  }

  <div id="prop" style.height="{@height}px"></div>
}

// After the last measure the button is disabled, so the focus moves on to what the page says.
// Scrolling to that would move the buttons.
fn take_back() {
  day_work.take_back()
  if not day_work.can_take_back { document.element("#notice").focus(prevent_scroll: true) }
}
