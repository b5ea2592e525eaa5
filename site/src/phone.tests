// Getting round the page by finger, on a phone that's held either way.
import test_tabs { BrowserTab, css }
import ./player {
  chalk_marks, has_legible_figure, has_roller_at, in_pixels, milk_day, on_touch_screen, scrolled,
  text_of, threaded_mill,
}

with test_tabs

// A slow swipe from this place on the screen, which should scroll the page `down`, or else up.
fn swipe(tab: BrowserTab, x: F64, y: F64, down: F64) {
  on_page = scrolled(tab) + y
  tab.finger_down(css("main"), x, on_page)
  tab.finger_move(css("main"), x, on_page - down)
  tab.finger_up()
}

fn is_in_sight(tab: BrowserTab, target: Str, height: Int) -> Bool {
  box = tab.bounding_box(target)
  0.0 <= box.y and box.y + box.height <= F64(height)
}

test "held sideways, slow swipes go to Run the mill and back, and a finger can still thread" {
  set_time_limit(5m)
  (width, height) = each((844, 390), (844, 340), (932, 430), (667, 375))
  tab = on_touch_screen(if each(false, true) { milk_day() } else { threaded_mill() }, width, height)
  for _ in 0..10 {
    if not is_in_sight(tab, "Run the mill", height) { swipe(tab, 22.0, 250.0, 150.0) }
  }

  expect is_in_sight(tab, "Run the mill", height)
  for _ in 0..10 {
    if scrolled(tab) > 0.0 { swipe(tab, 22.0, 100.0, -150.0) }
  }

  expect scrolled(tab) == 0.0 and text_of(tab, "#spares") == "1 roller left"
  expect chalk_marks.all(((x, y)) => has_roller_at(tab, x, y))

  tab.scroll_by(css("main"), 0.0, (tab.bounding_box(css("#mill")).y - 1.0).floor())
  expect is_in_sight(tab, css("#mill"), height)
  tab.finger_down(css("#mill"), in_pixels(tab, 450), in_pixels(tab, 80))
  tab.finger_move(css("#mill"), in_pixels(tab, 500), in_pixels(tab, 150))
  tab.finger_up()
  expect has_roller_at(tab, 500, 150) and has_legible_figure(tab, 500, 150)
}
