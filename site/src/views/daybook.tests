import test_tabs { BrowserTab, css }
import ../player {
  drag, dye_at, has_roller_at, has_rollers_at, milk_day, open_mill, pick_customer, text_of,
  threaded_mill,
}
import ../rules/geometry { Point }
import ../rules/samples { chalk_marks }

with test_tabs

fn bolts_listed(tab: BrowserTab) -> Text { text_of(tab, "#daybook tbody tr > :first-child") }

test "the daybook lists each finished bolt, and can thread one again" {
  tab = threaded_mill()
  dye_at(tab, 29)
  dye_at(tab, 10)
  tab.click("Run the mill")
  tab.click("Stop")
  expect tab.texts(css("#daybook tbody tr")) == [
    "2 10 cm/s 24.8 1.6 0 9:01 Sent back Thread again",
    "1 Best 29 cm/s 19.9 1.1 0 3:07 Sold Thread again",
  ]
  expect tab.count(css("[role=tab] .earned")) == 3

  drag(tab, Point(450, 80), Point(500, 150))
  tab.click("Thread again as for bolt 1")
  expect has_roller_at(tab, 450, 80) and tab.value("Winding speed") == "29"
  tab.click("Undo")
  expect has_roller_at(tab, 500, 150)
}

test "a faultless bolt can be threaded again after thirteen that were sent back" {
  set_time_limit(5m)
  tab = threaded_mill()
  dye_at(tab, 29)
  tab.type("Winding speed", "60")
  for _ in 0..13 {
    for button in ["Run the mill", "Skip to the bolt"] { tab.press_in(button, "enter") }
  }

  drag(tab, Point(450, 80), Point(500, 150))
  listed = "14 | 13 | 12 | 11 | 10 | 9 | 8 | 7 | 6 | 5 | 4 | 3 | 1 Best"
  expect bolts_listed(tab) == listed
  tab.reload()
  expect bolts_listed(tab) == listed
  tab.click("Thread again as for bolt 1")
  expect has_rollers_at(tab, chalk_marks) and tab.value("Winding speed") == "29"

  // It leaves once another is as good.
  dye_at(tab, 28)
  expect bolts_listed(tab) == "15 Best | 14 | 13 | 12 | 11 | 10 | 9 | 8 | 7 | 6 | 5 | 4"
}

test "no bolt is the best until one has sold" {
  tab = threaded_mill()
  dye_at(tab, 60)
  expect bolts_listed(tab) == "1"
}

test "an older save keeps its three seals, and its best bolt is the best that it still has" {
  plan =
    `{"rollers":[{"x":200,"y":240},{"x":300,"y":415},{"x":450,"y":80}],"is_tied":true,"speed":25}`
  sold = `{"shade":209,"fade":12,"streaks":0,"seconds":217}`
  pale = `{"shade":115,"fade":5,"streaks":0,"seconds":91}`
  bolts = List.filled_by(12, index => {
    "\{\"number\":{20 - index},\"plan\":{plan},\"findings\":{if index == 11 { sold } else { pale }}}"
  })

  save =
    `{"accounts":{"milk":{"draft":` + plan + `,"attempts":[` + bolts.join(",") + `],"best":3}}}`

  tab = open_mill()
  tab.store(:local, "woad-mill", save)
  tab.reload()
  expect text_of(tab, "#daybook tbody tr:last-child")
    == "9 Best 25 cm/s 20.9 1.2 0 3:37 Sold Thread again"
  expect tab.count(css("#daybook .earned")) == 2 and tab.count(css("[role=tab] .earned")) == 3
  dye_at(tab, 60)
  expect bolts_listed(tab) == "21 | 20 | 19 | 18 | 17 | 16 | 15 | 14 | 13 | 12 | 11 | 10 | 9 Best"
  expect tab.count(css("[role=tab] .earned")) == 3
}

test "a day lists its own bolts with their customers, and threads one again for itself alone" {
  set_time_limit(120s)
  tab = milk_day()
  expect tab.count(css("#daybook")) == 0
  dye_at(tab, 60)
  pick_customer(tab, 3)
  dye_at(tab, 41)
  expect tab.texts(css("#daybook tbody tr")) == [
    "2 Nan Tucker, 15.0 41 cm/s 15.2 0.8 0 2:12 Sold Thread again",
    "1 Goody Marsh, 20.0 60 cm/s 11.1 0.5 0 1:31 Sent back Thread again",
  ]
  expect tab.count(css("#daybook .earned")) == 3

  drag(tab, Point(450, 80), Point(500, 150))
  tab.click("Thread again as for bolt 1")
  expect has_roller_at(tab, 450, 80) and tab.value("Winding speed") == "60"
  tab.click("The order")
  expect bolts_listed(tab) == "1 Best" and tab.value("Winding speed") == "29"
}
