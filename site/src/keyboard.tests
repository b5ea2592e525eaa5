import test_tabs { BrowserTab, css }
import ./player { has_roller_at, open_mill, point, stores, text_of, threaded_mill }

with test_tabs

test "a cloth can be threaded, run and traced by keys alone" {
  tab = open_mill()
  for key in ["a", "shift+up", "right", "right", "a"] { tab.press(key) }
  expect has_roller_at(tab, 134, 230) and has_roller_at(tab, 194, 230)
  for key in ["p", each("backspace", "delete")] { tab.press(key) }
  expect not has_roller_at(tab, 134, 230) and has_roller_at(tab, 194, 230)
  for key in ["ctrl+z", "t", "r"] { tab.press(key) }
  tab.press_in("Skip to the bolt", "enter")
  tab.press("right")
  expect text_of(tab, "#spares") == "2 rollers left"
  expect text_of(tab, "#trace") == "At 1.00 m, the shade is 0.0."
}

test "in the middle of a drag, the mill won't start and Escape puts the roller back" {
  tab = threaded_mill()
  point(tab, 450, 80)
  tab.pointer_down()
  point(tab, 500, 120)
  tab.press("r")
  tab.press("escape")
  point(tab, 520, 140)
  tab.pointer_up()
  expect has_roller_at(tab, 450, 80) and tab.is_enabled("Run the mill")
}

test "the help opens and closes, and the shortcuts wait for it" {
  tab = open_mill()
  tab.click("How to dye")
  tab.press("a")
  expect tab.is_visible("The way of woad") and tab.texts(css("dialog h2")).has("A day’s work")
  tab.click("To the mill")
  expect not tab.is_visible("The way of woad") and text_of(tab, "#spares") == "4 rollers left"
}

fn tab_to(tab: BrowserTab, target: Str) {
  for _ in 0..40 {
    if not tab.is_focused(target) { tab.press("tab") }
  }

  expect tab.is_focused(target)
}

fn use(tab: BrowserTab, target: Str) {
  tab_to(tab, target)
  tab.press("enter")
}

test "a day can be worked by keys alone" {
  set_time_limit(120s)
  tab = threaded_mill()
  tab.type("Winding speed", "29")
  tab.press("r")
  for target in ["Skip to the bolt", "A day’s work", css("#customers button:nth-child(2)")] {
    use(tab, target)
  }

  tab.press("r")
  for target in ["Skip to the bolt", "Feed vat A", "Dip a strip"] { use(tab, target) }
  expect text_of(tab, "#customers :disabled") == "Brother Odo 20.0 served"
  expect text_of(tab, "#strip b") == "20.0 | 20.1"
  use(tab, "Take back a measure")
  expect text_of(tab, "#stores b") == "24.6" and tab.is_focused(css("#notice"))
  for target in ["Start the day again", "Start again"] { use(tab, target) }
  expect stores(tab) == "Cloth for 6 bolts · 2 measures of woad | 26.0"
}
