import test_tabs { BrowserTab, css, wait }
import ./player {
  after_one_bolt, color_at, drag, dye_at, has_roller_at, milk_day, open_mill, pick_customer, stores,
  text_of, threaded_mill,
}
import ./rules/geometry { Point }

with test_tabs

fn picked(tab: BrowserTab) -> Text { text_of(tab, "#customers [aria-pressed=true] b") }

test "a room's day opens once its order has sold, with the order's threading and speed" {
  set_time_limit(120s)
  tab = threaded_mill()
  dye_at(tab, 60)
  expect tab.is_disabled("A day’s work")
  expect text_of(tab, "#work p") == "Sell this order to open a day’s work here."
  dye_at(tab, 29)
  tab.click("A day’s work")
  expect text_of(tab, "#work [aria-pressed=true]") == "A day’s work"
  expect has_roller_at(tab, 450, 80) and tab.value("Winding speed") == "29"
  expect tab.count(css("#report")) == 0
  expect tab.texts(css("#customers button")) == [
    "Goody Marsh 20.0 waiting",
    "Brother Odo 20.0 waiting",
    "Nan Tucker 15.0 waiting",
    "Wat Carter 10.0 waiting",
  ]
  expect stores(tab) == "Cloth for 6 bolts · 2 measures of woad | 26.0"
  tab.click("Watchet")
  expect tab.is_disabled("A day’s work")
    and text_of(tab, "#work [aria-pressed=true]") == "The order"
}

test "a save from before there were days has one open where an order sold, even with no seals" {
  set_time_limit(120s)
  tab = open_mill()
  draft = `"draft":{"rollers":[],"is_tied":false,"speed":31}`
  tab.store(:local, "woad-mill", `{"accounts":{"azure":{` + draft + `,"attempts":[],"best":0}}}`)
  tab.reload()
  expect tab.is_disabled("A day’s work")
  tab.click(css("[role=tab]:nth-child(4)"))
  tab.click("A day’s work")
  expect tab.value("Winding speed") == "31"
  expect text_of(tab, "#customers small")
    == "53.0 waiting | 53.0 waiting | 39.0 waiting | 26.0 waiting"
}

test "a day has its own threading and speed, through a reload and a visit to another room" {
  set_time_limit(120s)
  tab = milk_day()
  ledger = tab.stored(:local, "woad-mill")
  drag(tab, Point(450, 80), Point(500, 150))
  tab.type("Winding speed", "41")
  tab.reload()
  expect text_of(tab, "#work [aria-pressed=true]") == "A day’s work"
  expect has_roller_at(tab, 500, 150) and tab.value("Winding speed") == "41"

  // Nor can Undo carry one's threading to the other.
  drag(tab, Point(500, 150), Point(520, 100))
  tab.click("The order")
  expect has_roller_at(tab, 450, 80) and tab.value("Winding speed") == "29"
  expect tab.is_disabled("Undo") and tab.stored(:local, "woad-mill") == ledger

  tab.type("Winding speed", "12")
  for target in ["Watchet", css("[role=tab]:first-child"), "A day’s work"] { tab.click(target) }
  expect has_roller_at(tab, 520, 100) and tab.value("Winding speed") == "41"
}

test "a bolt is judged for the customer who was picked, and stays theirs when another is" {
  set_time_limit(120s)
  tab = milk_day()
  deep = color_at(tab, 90, 81, canvas: "#table")
  pick_customer(tab, 4)
  tab.reload()
  pale = color_at(tab, 90, 81, canvas: "#table")
  expect picked(tab) == "Wat Carter" and pale.r > deep.r + 20
  expect text_of(tab, "#order h3, #terms li:first-child")
    == "Wat Carter asks for | Shade 10.0, within 1.0"

  dye_at(tab, 29)
  pick_customer(tab, 1)
  expect text_of(tab, "#report h2") == "Sent back: 9.9 too deep"
  expect text_of(tab, "#order h3, #terms li:first-child")
    == "The bolt for Wat Carter | Shade 10.0, within 1.0 19.9 ✗"
  expect color_at(tab, 90, 81, canvas: "#table") == pale
  expect stores(tab) == "Cloth for 5 bolts · 2 measures of woad | 24.6"

  pick_customer(tab, 3)
  dye_at(tab, 41)
  expect text_of(tab, "#report") == "Sold, and faultless" and picked(tab) == "Goody Marsh"
  expect text_of(tab, "#customers :disabled") == "Nan Tucker 15.0 served"
  expect tab.count(css("#customers .earned")) == 3
}

test "a run that's stopped, left or reloaded costs nothing, and watching is the same as skipping" {
  set_time_limit(120s)
  tab = milk_day()
  fresh = tab.stored(:local, "woad-mill-days")
  ways_out: List<List<Text>> = [["Stop"], ["The order", "A day’s work"]]
  for way_out in ways_out {
    tab.click("Run the mill")
    wait(7s)
    expect tab.count(css("#customers :disabled")) == 4
    for target in way_out { tab.click(target) }
  }

  tab.click("Run the mill")
  wait(7s)
  tab.reload()
  expect tab.stored(:local, "woad-mill-days") == fresh

  tab.click("Run the mill")
  wait(16s)
  watched = tab.stored(:local, "woad-mill-days")
  expect stores(tab) == "Cloth for 5 bolts · 2 measures of woad | 24.6"
  tab.store(:local, "woad-mill-days", fresh)
  dye_at(tab, 29)
  expect tab.stored(:local, "woad-mill-days") == watched
}

test "a day's run that was stopped doesn't claim the order's next bolt" {
  set_time_limit(120s)
  tab = milk_day()
  pick_customer(tab, 3)
  for button in ["Run the mill", "Stop", "The order"] { tab.press_in(button, "enter") }
  dye_at(tab, 29)
  expect text_of(tab, "#report h2") == "Sold, and faultless"
  expect text_of(tab, "#daybook tbody tr:first-child")
    == "2 Best 29 cm/s 19.9 1.1 0 3:07 Sold Thread again"

  tab.click("A day’s work")
  expect stores(tab) == "Cloth for 6 bolts · 2 measures of woad | 26.0"
  expect tab.count(css("#daybook, #report")) == 0 and tab.is_disabled("Place on the bolt")
  expect text_of(tab, "#job") == "Dyeing for Nan Tucker, 15.0"
}

test "the picture shows the day's vats as they were left, and the order's as fresh" {
  set_time_limit(120s)
  tab = milk_day()
  tab.set_reduced_motion(true)
  tab.reload()
  fresh = color_at(tab, 428, 400)
  dye_at(tab, 10)
  expect color_at(tab, 428, 400).b > fresh.b
  tab.click("The order")
  expect color_at(tab, 428, 400) == fresh
}

fn figures(tab: BrowserTab) -> Text { text_of(tab, "#terms li:first-child b, #stores b") }

test "a whole day sets the room's best, which a worse day and the order both leave as it is" {
  set_time_limit(5m)
  tab = milk_day()
  ledger = tab.stored(:local, "woad-mill")
  dye_at(tab, 29)
  expect text_of(tab, "#terms b") == "19.9 ✓ | 1.1 ✓ | 0 ✓ | 3:07 ✓"
  expect text_of(tab, "#job") == "Dyeing for Brother Odo, 20.0"
  dye_at(tab, 29)
  tab.press("left")
  expect figures(tab) == "18.8 ✗ | 23.2"
  expect text_of(tab, "#trace") == "At 0.00 m, the shade is 19.3."
  for _ in 0..3 { tab.click("Feed vat A") }
  expect stores(tab) == "Cloth for 4 bolts · 0 measures of woad | 25.2"
  expect text_of(tab, "#notice") == "Refused: the sack is empty."
  for (speed, left) in [(29, "19.3 ✓ | 23.8"), (41, "14.5 ✓ | 22.6"), (60, "9.7 ✓ | 21.7")] {
    expect text_of(tab, "#work p") == "Best day: none yet"
    dye_at(tab, speed)
    expect figures(tab) == left
  }

  // The sixth bolt can't be dyed, and the fifth stays on the table.
  expect text_of(tab, "#job") == "The day is over: 4 served, 12 seals"
  expect tab.is_disabled("Run the mill") and tab.is_disabled("Dip a strip")
  for key in ["r", "right"] { tab.press(key) }
  traced = text_of(tab, "#trace, #journey li")
  expect traced.contains("At 1.00 m, the shade is 9.9.")
  expect tab.stored(:local, "woad-mill") == ledger

  tab.click("The order")
  expect text_of(tab, "#work p") == "Best day: 4 served, 12 seals"
  expect tab.count(css("#daybook tbody tr")) == 1 and tab.value("Winding speed") == "29"
  dye_at(tab, 29)
  expect figures(tab) == "19.9 ✓"

  tab.click("A day’s work")
  tab.reload()
  tab.press_in("Place on the bolt", "right")
  expect text_of(tab, "#trace, #journey li") == traced and figures(tab) == "9.7 ✓ | 21.7"

  // An ended day starts again without a question.
  tab.click("Start the day again")
  expect stores(tab) == "Cloth for 6 bolts · 2 measures of woad | 26.0"
  expect tab.count(css("#daybook, #report")) == 0 and tab.value("Winding speed") == "60"
  dye_at(tab, 29)
  for shade in ["10.5", "10.1", "9.7", "9.3", "8.9"] {
    dye_at(tab, 60)
    expect figures(tab).starts_with("{shade} ✗")
  }

  expect text_of(tab, "#job") == "The day is over: 1 served, 3 seals"
  expect stores(tab) == "Cloth for 0 bolts · 2 measures of woad | 19.9"
  expect tab.is_disabled("Feed vat A") and tab.count(css("#customers :disabled")) == 4
  expect text_of(tab, "#work p") == "Best day: 4 served, 12 seals"
  tab.click("Watchet")
  expect text_of(tab, "#work p") == "Sell this order to open a day’s work here."
}

test "after a reload, an ended day's last bolt is still its own customer's, whoever was picked" {
  set_time_limit(120s)
  tab = after_one_bolt()
  tab.click("Feed vat A")
  dye_at(tab, 29)
  expect figures(tab).starts_with("19.6 ✓")
  pick_customer(tab, 4)
  for (speed, shade) in [(60, "10.3"), (41, "14.1")] {
    dye_at(tab, speed)
    expect figures(tab).starts_with("{shade} ✓")
  }

  expect text_of(tab, "#job") == "The day is over: 4 served, 12 seals"
  expect stores(tab) == "Cloth for 2 bolts · 1 measure of woad | 22.0"
  tab.reload()
  expect text_of(tab, "#order h3") == "The bolt for Nan Tucker"
  tab.press_in("Place on the bolt", "right")
  expect text_of(tab, "#trace b") == "At 1.00 m, the shade is 14.5."
}

test "a day that's part done asks before it starts again, and doesn't score" {
  set_time_limit(120s)
  tab = milk_day()
  tab.click("Start the day again")
  expect not tab.is_visible("Start the day again?")
  dye_at(tab, 29)
  tab.click("Start the day again")
  expect tab.is_visible("Start the day again?")
  tab.click("Go on with it")
  expect stores(tab) == "Cloth for 5 bolts · 2 measures of woad | 24.6"

  drag(tab, Point(450, 80), Point(500, 150))
  for button in ["Start the day again", "Start again"] { tab.press_in(button, "enter") }
  expect stores(tab) == "Cloth for 6 bolts · 2 measures of woad | 26.0"
  expect picked(tab) == "Goody Marsh" and text_of(tab, "#work p") == "Best day: none yet"
  tab.reload()
  expect has_roller_at(tab, 500, 150) and tab.value("Winding speed") == "29"
}

test "a run waits while another browser tab is looked at, and then goes on" {
  set_time_limit(120s)
  tab = milk_day()
  tab.type("Winding speed", "60")
  tab.click("Run the mill")
  wait(3s)
  clock = text_of(tab, "#estimate")
  tab.hide()
  wait(12s)
  expect text_of(tab, "#estimate") == clock
  tab.show()
  wait(5s)
  expect tab.is_visible("Stop")
  wait(2s)
  expect text_of(tab, "#report h2") == "Sent back: 8.9 too pale"
  expect stores(tab) == "Cloth for 5 bolts · 2 measures of woad | 24.9"
}
