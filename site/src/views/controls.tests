import test_tabs { BrowserTab, wait }
import ../player { color_at, drag, has_roller_at, open_mill, press_at, text_of, threaded_mill }
import ../rules/geometry { Point }
import ../rules/samples { chalk_marks }

with test_tabs

test "the mill runs only cloth that's tied on and free of snags" {
  tab = open_mill()
  press_at(tab, chalk_marks)
  expect tab.is_disabled("Run the mill")
  tab.click("Tie on")
  expect tab.is_enabled("Run the mill")
  drag(tab, Point(450, 80), Point(600, 400))
  expect tab.is_disabled("Run the mill")
}

test "running cloth goes in plain, comes out green and turns blue in the air" {
  tab = threaded_mill()
  tab.click("Run the mill")
  wait(7s)
  (plain, green, blue) = (color_at(tab, 140, 235), color_at(tab, 349, 315), color_at(tab, 733, 301))
  expect (plain.r, plain.g, plain.b) == (243, 236, 218)
  expect green.g > green.b + 80 and blue.b > blue.r
}

test "nothing can be rethreaded until the mill is stopped" {
  tab = threaded_mill()
  tab.click("Run the mill")
  drag(tab, Point(450, 80), Point(500, 120))
  expect tab.is_disabled("Winding speed") and tab.is_disabled("Undo")
  tab.click("Stop")
  expect has_roller_at(tab, 450, 80) and tab.is_enabled("Undo")
}

test "turning to another order stops the mill" {
  tab = threaded_mill()
  tab.click("Run the mill")
  wait(1s)
  tab.click("Plunket")
  wait(1s)
  expect tab.is_disabled("Run the mill") and text_of(tab, "#spares") == "8 rollers left"
}

test "a double click starts the mill, and doesn't then stop or skip it" {
  tab = threaded_mill()
  tab.double_click("Run the mill")
  expect tab.is_visible("Stop")
}

test "as the mill runs, its clock goes on and the vat turns from green to dun" {
  tab = threaded_mill()
  fresh = color_at(tab, 428, 400)
  tab.click("Run the mill")
  expect text_of(tab, "#estimate") == "0:00 of 4:31"

  // At 20 cm/s, the run is shown 16 times faster than life, so this is about 106 seconds.
  wait(6.6s)
  expect text_of(tab, "#estimate").starts_with("1:4")
  expect color_at(tab, 428, 400).b > fresh.b
}

fn seconds_on_clock(tab: BrowserTab) -> Int {
  shown = text_of(tab, "#estimate")
  (some(minutes), some(seconds)) =
    (shown[..1].to_int(), shown[2..4].to_int()) else panic("the clock isn't showing")
  60 * minutes + seconds
}

test "the clock keeps the mill's time, which at 20 cm/s is 16 seconds in each of ours" {
  tab = threaded_mill()
  tab.click("Run the mill")
  wait(600ms)
  started = seconds_on_clock(tab)
  wait(5s)
  expect seconds_on_clock(tab) == started + 80
}

test "the estimate is marked as late only if it's past the order's 3:30" {
  tab = threaded_mill()
  tab.type("Winding speed", "25")
  expect text_of(tab, "#estimate.late") == "takes 3:37"
  tab.type("Winding speed", "26")
  expect text_of(tab, "#estimate:not(.late)") == "takes 3:28"
}
