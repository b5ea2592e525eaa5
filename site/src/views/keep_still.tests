import test_tabs { BoundingBox, BrowserTab, becomes_true, css, wait }
import ../player { day_in, dye_at, milk_day, on_a_phone, scrolled, stores, text_of }
import ../rules/samples { solution }

with test_tabs

// Perse's day after one bolt, which leaves room for three measures in each vat.
fn perse_day(width: Int, height: Int) -> BrowserTab {
  tab = on_a_phone(day_in(:perse, solution(:perse).rollers), width, height)
  dye_at(tab, 25)
  tab
}

fn store_buttons(tab: BrowserTab) -> List<BoundingBox> { tab.bounding_boxes(css("#stores button")) }

// Touches the screen where a button was. Unlike `tap`, it doesn't follow one that has moved.
fn touch(tab: BrowserTab, button: BoundingBox) {
  (x, y) = (button.x + button.width / 2.0, button.y + button.height / 2.0)
  tab.finger_down(css("main"), x - tab.bounding_box(css("main")).x, scrolled(tab) + y)
  tab.finger_up()
  wait(500ms)
}

test "five taps in one spot all go to vat A, though the fourth is refused" {
  set_time_limit(5m)
  tab = perse_day(390, each(844, 740))
  tab.scroll_by(css("main"), 0.0, tab.bounding_box("Feed vat A").y.round() - 190.0)
  buttons = store_buttons(tab)
  expect buttons[0].y.round() == 190.0
  for _ in 0..5 {
    touch(tab, buttons[0])
    expect store_buttons(tab) == buttons
  }

  expect stores(tab) == "Cloth for 5 bolts · 2 measures of woad | 26.9 | 27.4"
  expect text_of(tab, "#notice").starts_with("Refused: a measure would make vat A stronger")
  touch(tab, buttons[2])
  expect stores(tab) == "Cloth for 5 bolts · 3 measures of woad | 26.1 | 27.4"
  expect store_buttons(tab) == buttons
}

// A share of 0 puts the buttons at the top of the screen, or as near as the page's end allows, and
// 1 puts them at its foot.
fn rest_buttons_at(tab: BrowserTab, share: F64, height: Int) {
  buttons = store_buttons(tab)
  room = F64(height) - (buttons[2].y + buttons[2].height - buttons[0].y) - 4.0
  tab.scroll_by(css("main"), 0.0, (buttons[0].y - 2.0 - share * room).round())
  wait(200ms)
}

test "on any screen, wherever the page rests, no message moves the feed buttons as it comes or goes" {
  set_time_limit(5m)
  (width, height) = each((320, 650), (412, 915), (844, 390), (1024, 700))
  tab = perse_day(width, height)
  unfed = tab.stored(:local, "woad-mill-days")
  tab.press_in("Place on the bolt", "right")
  rest_buttons_at(tab, each(0.0, 0.4, 1.0), height)
  buttons = store_buttons(tab)

  // The strip and the trace go at the first feed.
  tab.press("s")
  expect text_of(tab, "#strip") != "" and store_buttons(tab) == buttons
  for (button, times, message) in [
    ("Feed vat A", 4, "Refused: a measure would make vat A stronger"),
    ("Feed vat B", 3, "Refused: the sack is empty."),
    ("Take back a measure", 5, "Took back a measure from vat A."),
    ("Feed vat B", 4, "Refused: a measure would make vat B stronger"),
  ] {
    for _ in 0..times {
      tab.tap(button)
      expect store_buttons(tab) == buttons
    }

    expect text_of(tab, "#notice").starts_with(message)
  }

  // A run clears the refusal and the last bolt's report, and another tab then overtakes it.
  tab.press("r")
  expect text_of(tab, "#notice, #report") == "" and store_buttons(tab) == buttons
  tab.store(:local, "woad-mill-days", unfed)
  expect becomes_true(40s, () => text_of(tab, "#notice").starts_with("That bolt wasn’t counted"))
  expect store_buttons(tab) == buttons
  tab.tap("Feed vat A")
  expect text_of(tab, "#notice") == "" and store_buttons(tab) == buttons
}

test "a day's page ends where its content does, however often it's scrolled there" {
  set_time_limit(120s)
  (width, height) = each((390, 844), (1280, 2000))
  tab = on_a_phone(milk_day(), width, height)
  for _ in 0..4 {
    tab.scroll_by(css("main"), 0.0, 9999.0)
    wait(200ms)
  }

  page = tab.bounding_box(css("body"))
  expect page.y + page.height > F64(height) - 1.0
}
