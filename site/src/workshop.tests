// What a change to the threading, the speed or the vats does to a run, a trace and Undo.
import test_tabs { BrowserTab }
import ./player {
  after_one_bolt, drag, dye_at, has_roller_at, has_rollers_at, pick_customer, text_of,
  threaded_mill,
}
import ./rules/geometry { Point }
import ./rules/samples { chalk_marks }

with test_tabs

test "no key rethreads or dips during a run, and none of them is left to undo" {
  set_time_limit(120s)
  tab = after_one_bolt()
  drag(tab, Point(450, 80), Point(500, 150))
  drag(tab, Point(500, 150), Point(450, 80))
  tab.click("Run the mill")
  for key in ["a", "n", "backspace", "t", "s", "ctrl+z"] { tab.press(key) }
  expect text_of(tab, "#strip") == ""
  tab.click("Skip to the bolt")
  expect text_of(tab, "#strip") == "" and text_of(tab, "#spares") == "1 roller left"
  expect has_rollers_at(tab, chalk_marks) and tab.is_visible("Untie")
  expect text_of(tab, "#terms li:first-child b, #stores b") == "18.8 ✗ | 23.2"
  tab.press("ctrl+z")
  expect has_roller_at(tab, 500, 150) and not has_roller_at(tab, 450, 80)
}

fn is_tracing(tab: BrowserTab) -> Bool { text_of(tab, "#trace").starts_with("At ") }

// Traces the bolt, takes a step, and says whether the trace still shows.
fn trace_outlasts(tab: BrowserTab, step: fn()) -> Bool {
  tab.press_in("Place on the bolt", "right")
  expect is_tracing(tab)
  step()
  is_tracing(tab)
}

test "a trace ends when the vats or the plan are worked on, even if that's refused" {
  set_time_limit(120s)
  tab = after_one_bolt()
  expect trace_outlasts(tab, () => pick_customer(tab, 4))
  expect trace_outlasts(tab, () => tab.click("Dip a strip"))
  expect not trace_outlasts(tab, () => tab.click("Feed vat A"))
  expect not trace_outlasts(tab, () => tab.click("Feed vat A"))
  expect text_of(tab, "#notice").starts_with("Refused")
  expect not trace_outlasts(tab, () => tab.click("Take back a measure"))
  expect not trace_outlasts(tab, () => tab.type("Winding speed", "41"))
  expect not trace_outlasts(tab, () => tab.click("Thread again as for bolt 1"))
}

test "a trace outlasts a restart that the player thinks better of" {
  set_time_limit(120s)
  tab = after_one_bolt()
  expect trace_outlasts(tab, () => {
    for button in ["Start the day again", "Go on with it"] { tab.press_in(button, "enter") }
  })
}

test "Undo takes back the threading of Thread again, if that changed, but not its speed" {
  set_time_limit(120s)
  tab = threaded_mill()
  tab.reload()
  dye_at(tab, 29)
  tab.type("Winding speed", "41")
  tab.click("Thread again as for bolt 1")
  expect tab.value("Winding speed") == "29" and tab.is_disabled("Undo")

  drag(tab, Point(450, 80), Point(500, 150))
  tab.type("Winding speed", "41")
  for button in ["Thread again as for bolt 1", "Undo"] { tab.click(button) }
  tab.reload()
  expect has_roller_at(tab, 500, 150) and tab.value("Winding speed") == "29"
}
