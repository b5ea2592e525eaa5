import widgets/dialog
import widgets/shortcuts
import ../keyboard
import ../rules/drips { wet_seconds }

pub view Help() {
  var is_open = false

  <button class="ghost" on.click={@is_open = true}>"How to dye"</button>
  if @is_open {
    <dialog.Dialog aria-label="How to dye" class="help" on.close={@is_open = false}>
      <div class="columns">
        <Lore/>
        <DayLore/>
        <Keys/>
      </div>
      <footer><button class="primary" on.click={@is_open = false}>"To the mill"</button></footer>
    </dialog.Dialog>
  }
}

view Lore() {
  <section>
    <h2 tabindex="-1" autofocus>"The way of woad"</h2>
    <p>
      <b>"Thread. "</b>
      "The cloth visits your rollers in order, and may never cross itself. "
      "Keep it clear of dark timber and the sides of the tubs."
    </p>
    <p>
      <b>"Dip. "</b>
      "Cloth soaks up most of what it can in six seconds, and never more than the vat’s strength. "
      "Every meter weakens the vat, so the bolt fades toward its tail."
    </p>
    <p>
      <b>"Air. "</b>
      "It comes out green. Ten seconds of air turn nearly two thirds of that to blue, and thirty "
      "turn almost all. Whatever is still green is lost in the rinse."
    </p>
    <p>
      <b>"Mind the drips. "</b>
      "Cloth is wet for {wet_seconds} seconds after a vat. Wherever 20 cm of it hangs over other "
      "cloth, it stains that, and even less may. A red plumb line warns of every stain. "
      "Drops fall past rollers and reels, and between the rinse and the bolt they just wash off."
    </p>
    <p>
      <b>"Sell. "</b>
      "Match the swatch with the bolt’s average shade. It then earns a seal each for being even, "
      "clean and on time. The daybook keeps an order’s latest twelve bolts, and its best however old: "
      "the sold bolt with the most seals, and the latest of equals."
    </p>
  </section>
}

view DayLore() {
  <section>
    <h2>"A day’s work"</h2>
    <p>
      <b>"Serve. "</b>
      "Selling a room’s order opens its day. Two customers want that shade, one three quarters of "
      "it and one half. Pick any who’s waiting, and the bolt is judged for them alone. The day "
      "ends when all four are served, or six bolts are dyed."
    </p>
    <p>
      <b>"Feed. "</b>
      "Each bolt finds the vats as the last one left them, sold or not, so take the deepest blues "
      "first. The sack has two to five measures of woad, to feed between runs. One raises Milk "
      "blue’s vat by a point, and a smaller vat by more, but never past fresh. Undo takes back no "
      "measure or bolt."
    </p>
    <p>
      <b>"Take back. "</b>
      "“Take back a measure” returns the latest one to the sack, free, and its vat to the strength "
      "it had. Press again for the one before. It stops at a measure whose vat a bolt has since "
      "drawn on."
    </p>
    <p>
      <b>"Test. "</b>
      "A strip is free, and shows the shade at the bolt’s head. The bolt’s average is usually "
      "paler. A run that you stop, leave or reload is free too, as is one that isn’t counted "
      "because another tab dyed, fed, took back a measure or restarted the day."
    </p>
    <p>
      <b>"Score. "</b>
      "A day scores its customers served, and then its seals, and each room keeps its best ended "
      "day. Starting again renews all but your threading and speed, which are the day’s own. "
      "Nothing in a day changes the order."
    </p>
  </section>
}

view Keys() {
  <section>
    <h2>"Keys"</h2>
    <p>
      "The arrows move the chosen roller, and further with Shift. "
      "On the bolt, left and right go a meter, and up and down go 5 cm."
    </p>
    <shortcuts.Sheet commands={keyboard.commands}/>
  </section>
}
