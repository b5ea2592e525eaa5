import test_tabs { BrowserTab, css }
import ../player {
  after_one_bolt, drag, dye_at, has_roller_at, has_rollers_at, milk_day, open_mill, pick_customer,
  press_at, stores, text_of, threaded_mill,
}
import ../rules/geometry { Point }
import ../rules/samples { chalk_marks, leaning_back }

with test_tabs

fn bolts_listed(tab: BrowserTab) -> Text { text_of(tab, "#daybook tbody tr > :first-child") }

test "the daybook lists each finished bolt, and can thread one again" {
  tab = threaded_mill()
  dye_at(tab, 29)
  dye_at(tab, 10)
  tab.click("Run the mill")
  tab.click("Stop")
  expect tab.texts(css("#daybook tbody tr")) == [
    "2 10 cm/s 24.8 1.6 0 9:01 Sent back Thread again",
    "1 Best 29 cm/s 19.9 1.1 0 3:07 Sold Thread again",
  ]
  expect tab.count(css("[role=tab] .earned")) == 3

  drag(tab, Point(450, 80), Point(500, 150))
  tab.click("Thread again as for bolt 1")
  expect has_roller_at(tab, 450, 80) and tab.value("Winding speed") == "29"
  tab.click("Undo")
  expect has_roller_at(tab, 500, 150)
}

test "a faultless bolt can be threaded again after thirteen that were sent back" {
  set_time_limit(5m)
  tab = threaded_mill()
  dye_at(tab, 29)
  tab.type("Winding speed", "60")
  for _ in 0..13 {
    for button in ["Run the mill", "Skip to the bolt"] { tab.press_in(button, "enter") }
  }

  drag(tab, Point(450, 80), Point(500, 150))
  listed = "14 | 13 | 12 | 11 | 10 | 9 | 8 | 7 | 6 | 5 | 4 | 3 | 1 Best"
  expect bolts_listed(tab) == listed
  tab.reload()
  expect bolts_listed(tab) == listed
  tab.click("Thread again as for bolt 1")
  expect has_rollers_at(tab, chalk_marks) and tab.value("Winding speed") == "29"

  // It leaves once another is as good.
  dye_at(tab, 28)
  expect bolts_listed(tab) == "15 Best | 14 | 13 | 12 | 11 | 10 | 9 | 8 | 7 | 6 | 5 | 4"
}

test "no bolt is the best until one has sold" {
  tab = threaded_mill()
  dye_at(tab, 60)
  expect bolts_listed(tab) == "1"
}

test "an older save keeps its three seals, and its best bolt is the best that it still has" {
  plan =
    `{"rollers":[{"x":200,"y":240},{"x":300,"y":415},{"x":450,"y":80}],"is_tied":true,"speed":25}`
  sold = `{"shade":209,"fade":12,"streaks":0,"seconds":217}`
  pale = `{"shade":115,"fade":5,"streaks":0,"seconds":91}`
  bolts = List.filled_by(12, index => {
    "\{\"number\":{20 - index},\"plan\":{plan},\"findings\":{if index == 11 { sold } else { pale }}}"
  })

  save =
    `{"accounts":{"milk":{"draft":` + plan + `,"attempts":[` + bolts.join(",") + `],"best":3}}}`

  tab = open_mill()
  tab.store(:local, "woad-mill", save)
  tab.reload()
  expect text_of(tab, "#daybook tbody tr:last-child")
    == "9 Best 25 cm/s 20.9 1.2 0 3:37 Sold Thread again"
  expect tab.count(css("#daybook .earned")) == 2 and tab.count(css("[role=tab] .earned")) == 3
  dye_at(tab, 60)
  expect bolts_listed(tab) == "21 | 20 | 19 | 18 | 17 | 16 | 15 | 14 | 13 | 12 | 11 | 10 | 9 Best"
  expect tab.count(css("[role=tab] .earned")) == 3
}

test "each order keeps its own threading and speed, through a reload" {
  tab = threaded_mill()
  tab.type("Winding speed", "33")
  tab.click("Azure")
  press_at(tab, [Point(200, 250)])
  tab.reload()
  expect text_of(tab, "#spares") == "8 rollers left" and tab.value("Winding speed") == "20"
  tab.click("Milk blue")
  expect tab.value("Winding speed") == "33" and tab.is_enabled("Run the mill")
}

test "two tabs that run at once both get into the daybook" {
  first = threaded_mill()
  second = open_mill()
  for tab in [first, second] { tab.click("Run the mill") }
  for tab in [first, second] { tab.click("Skip to the bolt") }
  expect first.count(css("#daybook tbody tr")) == 2
}

test "a damaged save doesn't stop the game" {
  tab = open_mill()
  tab.store(:local, "woad-mill", `{"accounts":{"milk":{"draft":{"speed":0}}}}`)
  tab.reload()
  expect tab.value("Winding speed") == "20"
}

test "a day lists its own bolts with their customers, and threads one again for itself alone" {
  set_time_limit(120s)
  tab = milk_day()
  expect tab.count(css("#daybook")) == 0
  dye_at(tab, 60)
  pick_customer(tab, 3)
  dye_at(tab, 41)
  expect tab.texts(css("#daybook tbody tr")) == [
    "2 Nan Tucker, 15.0 41 cm/s 15.2 0.8 0 2:12 Sold Thread again",
    "1 Goody Marsh, 20.0 60 cm/s 11.1 0.5 0 1:31 Sent back Thread again",
  ]
  expect tab.count(css("#daybook .earned")) == 3

  drag(tab, Point(450, 80), Point(500, 150))
  tab.click("Thread again as for bolt 1")
  expect has_roller_at(tab, 450, 80) and tab.value("Winding speed") == "60"
  tab.click("The order")
  expect bolts_listed(tab) == "1 Best" and tab.value("Winding speed") == "29"
}

fn is_tied_on_round(tab: BrowserTab, places: [Point]) -> Bool {
  has_rollers_at(tab, places)
    and text_of(tab, "#spares").starts_with("{4 - places.size} roller")
    and tab.is_visible("Untie")
}

test "Thread again is saved after another tab has rethreaded, and a change of speed keeps theirs" {
  set_time_limit(5m)
  first = threaded_mill()
  dye_at(first, 29)
  second = open_mill()
  second.click("Unthread all")
  press_at(second, leaning_back)
  second.click("Tie on")
  second.type("Winding speed", "40")
  if each(true, false) {
    first.click("Thread again as for bolt 1")
    first.reload()
    expect is_tied_on_round(first, chalk_marks) and first.value("Winding speed") == "29"
  } else {
    first.type("Winding speed", "35")
    first.reload()
    expect is_tied_on_round(first, leaning_back) and first.value("Winding speed") == "35"
  }
}

test "Thread again is saved in a day that another tab has unthreaded, and costs nothing" {
  set_time_limit(5m)
  first = after_one_bolt()
  open_mill().click("Unthread all")
  first.click("Thread again as for bolt 1")
  first.reload()
  expect is_tied_on_round(first, chalk_marks) and first.value("Winding speed") == "29"
  expect stores(first) == "Cloth for 5 bolts · 2 measures of woad | 24.6"
}
