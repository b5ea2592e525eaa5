import test_tabs { css, open_tab, wait }
import ./player { chalk_marks, dye_at, in_pixels, open_mill, text_of }

with test_tabs

test "each order has its own letter and its own room" {
  tab = open_tab("/")
  scale = tab.bounding_box(css("#backdrop")).width / 900.0
  wait(50ms)
  expect tab.texts(css("cite")) == ["Widow Alys, the midwife"]
  expect tab.color_at(css("#backdrop"), 640.0 * scale, 150.0 * scale).r > 150

  // Watchet's room has a dark post there.
  tab.click("Watchet")
  wait(50ms)
  expect tab.texts(css("cite")) == ["Tom Reed, the ferryman"]
  expect tab.color_at(css("#backdrop"), 640.0 * scale, 150.0 * scale).r < 100
}

test "an order can be filled by finger on a phone, where nothing spills sideways" {
  tab = open_mill()
  tab.resize(390, 800)
  for (x, y) in chalk_marks {
    tab.finger_down(css("#mill"), in_pixels(tab, x), in_pixels(tab, y))
    tab.finger_up()
  }

  tab.tap("Tie on")
  dye_at(tab, 29)
  expect text_of(tab, "#report h2") == "Sold, and faultless"
  expect not tab.overflows_horizontally(css("html"))
}

test "the page survives random use" {
  set_time_limit(120s)
  open_mill().run_random_steps(60)
}
