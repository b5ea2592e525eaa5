// The feed buttons and "Take back a measure" stay still on the screen as messages come and go, so
// that a finger which taps one spot twice gets the same button. Four things would move them:
//
// - The page getting shorter while it's scrolled to its end. `StillPanel` holds it up.
// - The browser scrolling to a new focus. `focus_without_scrolling` stops that.
// - A line above them wrapping. Such a line has the class `keep-still-line`.
// - The browser holding the table still instead. That has the class `keep-still-no-anchor`.
//
// The classes are in keep_still.css.
import browser

pub fn focus_without_scrolling(selector: Str) {
  document.element(selector).focus(prevent_scroll: true)
}

// The panel that has the buttons. A page can have only one.
pub view StillPanel(children: view(), ...section) {
  <section class="keep-still-panel" ...>
    children()
    <Spacer/>
  </section>
}

// A page that's scrolled to its end slides down if it gets shorter, as it does when a message goes.
// So while the panel is in sight, this reaches from its top to the screen's foot, and holds it up.
view Spacer() {
  var height = 0.0

  task follow_screen {
    loop {
      await next_draw()
      top = document.element("#keep-still-spacer").get_bounding_client_rect().top
      is_passed = document.element(".keep-still-panel").get_bounding_client_rect().bottom <= 0.0

      // Some phones can be pulled past the page's end, which mustn't lengthen it.
      foot = min(window.inner_height, F64(document.element("html").scroll_height) - window.scroll_y)
      @height = if is_passed or window.scroll_y <= 0.0 { 0.0 } else { max(foot - top, 0.0) }
      await Window.wait_for(["scroll", "resize"])
    }
  }

  <div id="keep-still-spacer" style.height="{@height}px"></div>
}
