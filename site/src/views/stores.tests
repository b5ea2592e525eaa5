import test_tabs { css, wait }
import ../player {
  after_one_bolt, color_at, day_in, drag, dye_at, has_roller_at, milk_day, on_a_phone,
  pick_customer, stores, text_of,
}
import ../rules/geometry { Point }
import ../rules/samples { solution, through_little_vat }

with test_tabs

const too_strong = "Refused: a measure would make vat A stronger than fresh. It stays in the sack."

test "a measure that would pass fresh stays in the sack, and no Undo, Stop or reload changes that" {
  set_time_limit(120s)
  tab = milk_day()
  tab.click("Feed vat A")
  expect text_of(tab, "#notice") == too_strong
  expect stores(tab) == "Cloth for 6 bolts · 2 measures of woad | 26.0"
  drag(tab, Point(450, 80), Point(500, 150))
  drag(tab, Point(500, 150), Point(450, 80))
  dye_at(tab, 29)
  expect text_of(tab, "#notice") == ""

  left = "Cloth for 5 bolts · 1 measure of woad | 25.6"
  tab.click("Feed vat A")
  expect stores(tab) == left and text_of(tab, "#notice") == ""
  tab.click("Feed vat A")
  expect stores(tab) == left and text_of(tab, "#notice") == too_strong
  tab.click("Undo")
  tab.click("Run the mill")
  wait(7s)
  expect tab.is_disabled("Feed vat A")
  for button in ["Stop", "Run the mill"] { tab.press_in(button, "enter") }
  wait(2s)
  tab.reload()
  expect stores(tab) == left
}

test "each vat is fed by itself, and a trace finds it as it was for that bolt" {
  set_time_limit(120s)
  tab = day_in(:azure, through_little_vat)
  pick_customer(tab, 3)
  dye_at(tab, 40)
  expect text_of(tab, "#report h2") == "Sent back: 7.5 too pale"
  expect tab.texts(css("#stores .vat span"))
    == ["Vat A 51.6 of 60.0 +3.5 a feed", "Vat B 22.0 of 22.0 +0.5 a feed"]
  tab.click("Feed vat B")
  expect text_of(tab, "#notice") == too_strong.replace("vat A", "vat B")
  for strength in ["55.0", "58.5", "58.5"] {
    tab.click("Feed vat A")
    expect text_of(tab, "#stores b") == "{strength} | 22.0"
  }

  expect text_of(tab, "#notice") == too_strong
  expect text_of(tab, "#stock") == "Cloth for 5 bolts · 1 measure of woad"

  // The head leaves the vat 27 patches into the run, which have taken a little.
  tab.press_in("Place on the bolt", "left")
  expect text_of(tab, "#journey .dip small") == "strength 59.8"
  dye_at(tab, 40)
  tab.press("left")
  expect text_of(tab, "#journey .dip small") == "strength 58.3"
}

const take_one_back = "Take back a measure"
const unfed = "Cloth for 5 bolts · 2 measures of woad | 24.6"

test "a measure that's taken back is in the sack, and the next bolt is as it would have been" {
  set_time_limit(120s)
  tab = milk_day()
  expect tab.is_disabled(take_one_back)
  dye_at(tab, 29)
  expect tab.is_disabled(take_one_back)
  tab.click("Feed vat A")
  expect text_of(tab, "#stores b") == "25.6"
  tab.click(take_one_back)
  expect text_of(tab, "#notice:not(.fault)") == "Took back a measure from vat A."
  expect stores(tab) == unfed and tab.is_disabled(take_one_back)
  expect text_of(tab, "#customers :disabled") == "Goody Marsh 20.0 served"
  expect tab.value("Winding speed") == "29"
  dye_at(tab, 29)
  expect text_of(tab, "#terms li:first-child b, #stores b") == "18.8 ✗ | 23.2"
  expect text_of(tab, "#notice") == ""
  tab.click("The order")
  expect not tab.is_visible(take_one_back)
}

test "taking back a measure throws the strip away" {
  set_time_limit(120s)
  tab = after_one_bolt()
  for button in ["Feed vat A", "Dip a strip"] { tab.click(button) }
  expect text_of(tab, "#strip b") == "20.0 | 20.1"
  tab.click(take_one_back)
  expect text_of(tab, "#strip") == ""
  tab.click("Dip a strip")
  expect text_of(tab, "#strip b") == "20.0 | 19.3"
}

test "measures come back latest first, and can be fed to any vat, by finger on a phone" {
  set_time_limit(5m)
  tab = on_a_phone(day_in(:perse, solution(:perse).rollers), 360, 800)
  dye_at(tab, 25)
  for vat in ["A", "B", "A"] { tab.tap("Feed vat {vat}") }
  expect stores(tab) == "Cloth for 5 bolts · 2 measures of woad | 26.1 | 28.2"
  for (vat, left) in [("A", "25.3 | 28.2"), ("B", "25.3 | 27.4"), ("A", "24.5 | 27.4")] {
    tab.tap(take_one_back)
    expect text_of(tab, "#stores b, #notice") == "{left} | Took back a measure from vat {vat}."
  }

  expect text_of(tab, "#stock") == "Cloth for 5 bolts · 5 measures of woad"
  for vat in ["A", "A", "A", "B", "B"] { tab.tap("Feed vat {vat}") }
  expect stores(tab) == "Cloth for 5 bolts · 0 measures of woad | 26.9 | 29.0"
  tab.tap(take_one_back)
  expect stores(tab) == "Cloth for 5 bolts · 1 measure of woad | 26.9 | 28.2"
  expect not tab.overflows_horizontally(css("html"))
  tab.tap("Feed vat B")
  dye_at(tab, 23)
  expect text_of(tab, "#terms li:first-child b") == "94.3 ✓"

  // That bolt has had the measures.
  expect tab.is_disabled(take_one_back)
}

test "a measure that was refused isn't the one that's taken back" {
  set_time_limit(120s)
  tab = day_in(:azure, through_little_vat)
  dye_at(tab, 40)
  for button in ["Feed vat A", "Feed vat B"] { tab.click(button) }
  expect text_of(tab, "#stores b") == "55.0 | 22.0"
  expect text_of(tab, "#notice.fault") == too_strong.replace("vat A", "vat B")
  tab.click(take_one_back)
  expect stores(tab) == "Cloth for 5 bolts · 3 measures of woad | 51.6 | 22.0"
}

test "a measure can't be taken back during a run, but can after a Stop, a reload and another room" {
  set_time_limit(120s)
  tab = after_one_bolt()
  for button in ["Feed vat A", "Run the mill"] { tab.click(button) }
  wait(7s)
  expect tab.is_disabled(take_one_back)
  tab.click("Stop")
  tab.reload()
  for target in ["Watchet", css("[role=tab]:first-child"), "A day’s work"] { tab.click(target) }
  expect text_of(tab, "#stores b") == "25.6"
  tab.click(take_one_back)
  expect stores(tab) == unfed
}

// What the page saved after one bolt and a feed, before a measure could be taken back.
const older_save = `{"rooms":[{"order":"milk","draft":{"rollers":[{"x":200,"y":240},`
  + `{"x":300,"y":415},{"x":450,"y":80}],"is_tied":true,"speed":29},"picked":"first",`
  + `"vats":[{"dye":3117562958,"volume":12200}],"bolts":[{"attempt":{"number":1,`
  + `"plan":{"rollers":[{"x":200,"y":240},{"x":300,"y":415},{"x":450,"y":80}],"is_tied":true,`
  + `"speed":29},"findings":{"shade":199,"fade":11,"streaks":0,"seconds":187}},`
  + `"customer":"first","seals":3,"found":[{"dye":3172000000,"volume":12200}],`
  + `"left":[{"dye":2995562958,"volume":12200}]}],"fed":[0],"turn":2,"latest":"fed"}]}`

test "a measure can be taken back in a day that an older page saved" {
  set_time_limit(120s)
  tab = milk_day()
  tab.store(:local, "woad-mill-days", older_save)
  tab.reload()
  expect text_of(tab, "#stores b") == "25.6"
  tab.click(take_one_back)
  expect stores(tab) == unfed and tab.is_disabled(take_one_back)
}

test "taking back a measure leaves the threading, and Undo and Redo leave the measure" {
  set_time_limit(120s)
  tab = after_one_bolt()
  drag(tab, Point(450, 80), Point(500, 150))
  for button in ["Feed vat A", take_one_back] { tab.click(button) }
  expect has_roller_at(tab, 500, 150)
  tab.click("Undo")
  expect has_roller_at(tab, 450, 80) and stores(tab) == unfed
  tab.click("Redo")
  expect has_roller_at(tab, 500, 150) and stores(tab) == unfed
}

test "a day that starts again has no measure to take back" {
  set_time_limit(120s)
  tab = after_one_bolt()
  for button in ["Feed vat A", "Start the day again", "Start again"] {
    tab.press_in(button, "enter")
  }

  expect stores(tab) == "Cloth for 6 bolts · 2 measures of woad | 26.0"
  expect tab.is_disabled(take_one_back)
}

test "the picture shows a vat as it was before the measure, even if a bolt was being traced" {
  set_time_limit(120s)
  tab = milk_day()
  tab.set_reduced_motion(true)
  tab.reload()
  dye_at(tab, 29)
  before = color_at(tab, 428, 400)
  tab.click("Feed vat A")
  expect color_at(tab, 428, 400) != before
  tab.press_in("Place on the bolt", "left")
  tab.click(take_one_back)
  expect color_at(tab, 428, 400) == before
}
