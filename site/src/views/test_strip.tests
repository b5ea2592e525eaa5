import test_tabs { BrowserTab, css }
import ../player { after_one_bolt, drag, dye_at, milk_day, pick_customer, text_of, threaded_mill }
import ../rules/geometry { Point }

with test_tabs

fn reading(tab: BrowserTab) -> Text { text_of(tab, "#strip b") }

test "a strip is free, and reads what the next bolt's head will, beside the picked swatch" {
  set_time_limit(120s)
  tab = milk_day()
  saved = tab.stored(:local, "woad-mill-days")
  tab.click("Dip a strip")
  expect reading(tab) == "20.0 | 20.5" and tab.stored(:local, "woad-mill-days") == saved
  dye_at(tab, 29)
  expect reading(tab) == ""
  tab.press("s")
  pick_customer(tab, 4)
  expect reading(tab) == "10.0 | 19.3"

  // A shade of 10 is one of the palette's own blues, and the strip is just over 93% of the way to
  // the next.
  colors =
    ["first", "last"].map(it => tab.attribute(css("#strip .swatch:{it}-child"), "style") else "")
  expect colors[0].contains("rgb(206, 221, 224)") and colors[1].contains("rgb(171, 200, 219)")
}

test "a strip goes when the threading, the speed or the vats change, and doesn't come back" {
  set_time_limit(120s)
  tab = after_one_bolt()
  for change in 0..5 {
    tab.press("s")
    expect reading(tab) != ""
    match change {
      0 => {
        drag(tab, Point(450, 80), Point(500, 150))
        tab.click("Undo")
      }
      1 => for speed in ["30", "29"] { tab.type("Winding speed", speed) }
      2 => tab.click("Feed vat A")
      3 => for button in ["Start the day again", "Start again"] { tab.press_in(button, "enter") }
      else => for button in ["The order", "A day’s work"] { tab.click(button) }
    }

    expect reading(tab) == ""
  }
}

test "a strip can be dipped only when a day's mill could run" {
  set_time_limit(120s)
  tab = threaded_mill()
  dye_at(tab, 29)
  expect not tab.is_visible("Dip a strip")
  tab.click("A day’s work")
  for key in ["t", "r"] {
    expect tab.is_enabled("Dip a strip")
    tab.press(key)
    tab.press("s")
    expect tab.is_disabled("Dip a strip") and reading(tab) == ""
    tab.press(key)
  }
}
