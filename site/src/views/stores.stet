// What the day has left: its cloth, its woad and the strength of its vats.
import ../day_work
import ../rules/day { Day, measure }
import ../rules/dye { Liquor }
import ../rules/house { vat_letter }
import ../winding
import ../words
import ./keep_still { StillPanel, focus_without_scrolling }

pub view Stores(day: Day) {
  <StillPanel id="stores" class="panel" aria-label="Cloth, woad and vats">
    <p id="stock" class="keep-still-line">
      "Cloth for {day.cloth_left().with_noun("bolt", "bolts")} · "
      "{day.woad_left().with_noun("measure", "measures")} of woad"
    </p>
    for index, fresh in day.order.house().fresh_liquors() key index {
      <div class="vat">
        <span>
          "Vat {vat_letter(index)} " <b>{words.strength(day.vats[index])}</b>
          " of {words.strength(fresh)} "
          <small>"+{words.strength(Liquor { ..fresh, dye: measure })} a feed"</small>
        </span>
        <button
          class="small"
          disabled={winding.is_running or day.is_over()}
          on.click={day_work.feed(index)}
        >
          "Feed vat {vat_letter(index)}"
        </button>
      </div>
    }
    <button
      id="take-back"
      class="small"
      disabled={not day_work.can_take_back}
      on.click={take_back()}
    >
      "Take back a measure"
    </button>
    <p id="notice" role="status" tabindex="-1" class.fault={day_work.notice?.is_fault else false}>
      {day_work.notice?.text else ""}
    </p>
  </StillPanel>
}

// After the last measure the button is disabled, so the focus moves on to what the page says.
fn take_back() {
  day_work.take_back()
  if not day_work.can_take_back { focus_without_scrolling("#notice") }
}
