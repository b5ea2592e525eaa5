import json
import test_tabs { css, open_tab, wait }
import ./player { color_at, dye_at, milk_day, open_mill, press_at, text_of }
import ./rules/ledger { Ledger }
import ./rules/samples { chalk_marks, solution }

with test_tabs

// README.md gives a newcomer these steps and figures.
test "a new player's first bolt, along the chalk marks, is sold and faultless" {
  set_time_limit(120s)
  tab = open_mill()
  press_at(tab, chalk_marks)
  tab.click("Tie on")
  tab.type("Winding speed", "29")
  tab.click("Run the mill")
  wait(16s)
  expect text_of(tab, "#terms b") == "19.9 ✓ | 1.1 ✓ | 0 ✓ | 3:07 ✓"
  expect text_of(tab, "#report h2") == "Sold, and faultless"
}

test "each order has its own letter and its own room" {
  tab = open_tab("/")
  scale = tab.bounding_box(css("#backdrop")).width / 900.0
  wait(50ms)
  expect tab.texts(css("cite")) == ["Widow Alys, the midwife"]
  expect tab.color_at(css("#backdrop"), 640.0 * scale, 150.0 * scale).r > 150

  // Watchet's room has a dark post there.
  tab.click("Watchet")
  wait(50ms)
  expect tab.texts(css("cite")) == ["Tom Reed, the ferryman"]
  expect tab.color_at(css("#backdrop"), 640.0 * scale, 150.0 * scale).r < 100
}

test "each order has its own swatch, and its bolt is judged by its own terms" {
  set_time_limit(5m)
  var ledger = Ledger {}
  for order in Order.all { ledger.open(order).draft = solution(order) }

  tab = open_mill()
  tab.store(:local, "woad-mill", json.encode(ledger))
  for index, shade in [20, 36, 44, 53, 62, 76, 94] {
    // A reload clears the table, so that only the change of order can repaint the swatch.
    tab.reload()
    wait(200ms)
    tab.click(css("[role=tab]:nth-child({index + 1})"))
    swatch = color_at(tab, 90, 81, canvas: "#table")
    dye_at(tab, solution(Order.all[index]).speed)
    expect (color_at(tab, 499, 81, canvas: "#table").g - swatch.g).abs() <= 5
    expect text_of(tab, "#terms li").starts_with("Shade {shade}.0, within 1.0")
    expect text_of(tab, "#report h2") == "Sold, and faultless"
      and tab.count(css("#terms .met")) == 4
    expect tab.count(css("#daybook .earned")) == 3 and text_of(tab, "#daybook .badge") == "Best"
    expect tab.count(css("[role=tab] .earned")) == 3 * (index + 1)
  }
}

test "a day survives random use" {
  set_time_limit(120s)
  milk_day().run_random_steps(60)
}

test "the page survives random use" {
  set_time_limit(120s)
  open_mill().run_random_steps(60)
}
