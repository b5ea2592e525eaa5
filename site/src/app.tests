import test_tabs { css, open_tab, wait }

with test_tabs

test "each order has its own letter and its own room" {
  tab = open_tab("/")
  scale = tab.bounding_box(css("#backdrop")).width / 900.0
  wait(50ms)
  expect tab.texts(css("cite")) == ["Widow Alys, the midwife"]
  expect tab.color_at(css("#backdrop"), 640.0 * scale, 150.0 * scale).r > 150

  // Watchet's room has a dark post there.
  tab.click("Watchet")
  wait(50ms)
  expect tab.texts(css("cite")) == ["Tom Reed, the ferryman"]
  expect tab.color_at(css("#backdrop"), 640.0 * scale, 150.0 * scale).r < 100
}
