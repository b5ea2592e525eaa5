// Playing by finger and reading the picture, on a phone that's held either way.
import random
import test_tabs { BoundingBox, BrowserTab, css, wait }
import ./player {
  day_in, drag, dye_at, has_legible_figure, has_roller_at, has_rollers_at, in_pixels, milk_day,
  on_a_phone, open_mill, point, press_at, scrolled, stores, text_of, threaded_mill,
}
import ./rules/geometry { Point }
import ./rules/samples { chalk_marks, solution }

with test_tabs

test "an order can be filled by finger on a phone, where nothing spills sideways" {
  set_time_limit(120s)
  tab = on_a_phone(open_mill(), 390, 800)
  for mark in chalk_marks {
    tab.finger_down(css("#mill"), in_pixels(tab, mark.x), in_pixels(tab, mark.y))
    tab.finger_up()
  }

  tab.tap("Tie on")
  dye_at(tab, 29)
  expect text_of(tab, "#report h2") == "Sold, and faultless"
  expect not tab.overflows_horizontally(css("html"))
}

test "Perse's day can be worked on a phone, where nothing spills sideways" {
  set_time_limit(5m)
  tab = on_a_phone(day_in(:perse, solution(:perse).rollers), 360, 800)
  dye_at(tab, 25)
  expect text_of(tab, "#stores b") == "24.5 | 27.4"
  for vat in ["A", "A", "A", "B", "B"] { tab.tap("Feed vat {vat}") }
  expect stores(tab) == "Cloth for 5 bolts · 0 measures of woad | 26.9 | 29.0"
  dye_at(tab, 23)
  tab.tap("Dip a strip")
  expect not tab.overflows_horizontally(css("html"))

  // The last two moves are to the centimeter, which takes a larger picture.
  tab.resize(1280, 800)
  drag(tab, Point(635, 430), Point(635, 335))
  drag(tab, Point(795, 430), Point(794, 374))
  dye_at(tab, 24)
  expect text_of(tab, "#daybook tbody tr > :nth-child(4)") == "69.8 | 94.3 | 93.9"
  expect tab.count(css("#daybook .earned")) == 9
}

test "nor does anything spill sideways from a narrow window that has no touch screen" {
  set_time_limit(5m)
  tab = threaded_mill()
  tab.resize(390, 800)
  dye_at(tab, 29)
  expect not tab.overflows_horizontally(css("html"))
  tab.close()

  day = day_in(:perse, solution(:perse).rollers)
  day.resize(360, 800)
  dye_at(day, 25)
  for vat in ["A", "A", "A", "B", "B"] { day.click("Feed vat {vat}") }
  day.click("Take back a measure")
  expect not day.overflows_horizontally(css("html"))
  day.click("Feed vat B")
  dye_at(day, 23)
  day.click("Dip a strip")
  expect not day.overflows_horizontally(css("html"))
}

// A slow swipe from this place on the screen, by so many pixels `down` the page.
fn swipe(tab: BrowserTab, x: F64, y: F64, down: F64) {
  on_page = scrolled(tab) + y
  tab.finger_down(css("main"), x, on_page)
  tab.finger_move(css("main"), x, on_page - down)
  tab.finger_up()
}

fn is_in_sight(tab: BrowserTab, target: Str, height: Int) -> Bool {
  box = tab.bounding_box(target)
  0.0 <= box.y and box.y + box.height <= F64(height)
}

test "held sideways, slow swipes go to Run the mill and back, and a finger can still thread" {
  set_time_limit(5m)
  (width, height) = each((844, 390), (844, 340), (932, 430), (667, 375))
  tab = on_a_phone(if each(false, true) { milk_day() } else { threaded_mill() }, width, height)
  for _ in 0..10 {
    if not is_in_sight(tab, "Run the mill", height) { swipe(tab, 22.0, 250.0, 150.0) }
  }

  expect is_in_sight(tab, "Run the mill", height)
  for _ in 0..10 {
    if scrolled(tab) > 0.0 { swipe(tab, 22.0, 100.0, -150.0) }
  }

  expect scrolled(tab) == 0.0 and text_of(tab, "#spares") == "1 roller left"
  tab.resize(width, height, pixel_ratio: 3.0)
  expect has_rollers_at(tab, chalk_marks)

  tab.scroll_by(css("main"), 0.0, (tab.bounding_box(css("#mill")).y - 1.0).floor())
  expect is_in_sight(tab, css("#mill"), height)
  tab.finger_down(css("#mill"), in_pixels(tab, 450), in_pixels(tab, 80))
  tab.finger_move(css("#mill"), in_pixels(tab, 500), in_pixels(tab, 150))
  tab.finger_up()
  expect has_roller_at(tab, 500, 150) and has_legible_figure(tab, 500, 150)
}

const thumb = 44.0

// Of the places that size in the screen's corners, the one that's furthest from the picture.
fn clearest_place(picture: BoundingBox, width: Int, height: Int) -> (F64, F64) {
  (right, bottom) = (F64(width) - thumb, F64(height) - thumb)
  corners = [(0.0, 0.0), (right, 0.0), (0.0, bottom), (right, bottom)]
  corners.max_by(((x, y)) => {
    across = max(picture.x - x - thumb, x - picture.x - picture.width)
    max(across, max(picture.y - y - thumb, y - picture.y - picture.height)).to_int_clamped(0)
  }) else panic("a screen has corners")
}

// A phone's shorter side is 280 to 480 pixels, and its longer one is up to 2.6 times that.
test "on any phone, wherever the page rests, there's a place from which swipes only scroll it" {
  set_time_limit(5m)
  draw = each(0..8)
  var rng = random.new(draw)
  short = 280 + rng.below(201)
  long = short * (130 + 16 * draw + rng.below(19)) / 100
  (width, height) = if draw % 4 == 0 { (short, long) } else { (long, short) }
  tab = on_a_phone(if rng.below(2) == 0 { milk_day() } else { threaded_mill() }, width, height)
  dye_at(tab, 29)
  saves = ["woad-mill", "woad-mill-days"].map(key => tab.stored(:local, key))
  expect tab.bounding_box(css("#mill")).height <= F64(height)
  expect not tab.overflows_horizontally(css("html"))

  // Each swipe is from the next of the place's own corners, toward the middle of the screen.
  last = (tab.bounding_box(css("main")).height - F64(height)).to_int_clamped(0)
  for rest in 0..last / 80 {
    tab.scroll_by(css("main"), 0.0, F64(80 * rest + 1 + rng.below(78)) - scrolled(tab))
    before = scrolled(tab)
    (x, y) = clearest_place(tab.bounding_box(css("#mill")), width, height)
    across = if rest % 2 == 0 { 1.0 } else { thumb - 1.0 }
    along = if rest % 4 < 2 { 1.0 } else { thumb - 1.0 }
    swipe(tab, x + across, y + along, if y == 0.0 { -60.0 } else { 60.0 })
    expect scrolled(tab) != before
  }

  expect ["woad-mill", "woad-mill-days"].map(key => tab.stored(:local, key)) == saves
}

test "on a phone, the chalk marks' numbers can be read" {
  tab = on_a_phone(open_mill(), 390, 800, pixel_ratio: 3.0)
  wait(200ms)
  for mark in chalk_marks { expect has_legible_figure(tab, mark.x, mark.y) }
}

test "on a phone, the rollers' numbers can be read before, during and after a run" {
  set_time_limit(120s)
  tab = on_a_phone(open_mill(), 390, 800, pixel_ratio: 3.0)
  point(tab, 600, 100)
  wait(200ms)
  expect has_legible_figure(tab, 600, 100)

  press_at(tab, chalk_marks)
  for target in ["Tie on", "Run the mill", "Skip to the bolt", "Place on the bolt"] {
    tab.click(target)
    wait(600ms)
    for mark in chalk_marks { expect has_legible_figure(tab, mark.x, mark.y) }
  }
}

// How many of the screen's pixels tall the pale lettering is, between these places on the floor.
fn lettering_height(tab: BrowserTab, left: Int, right: Int) -> Int {
  scale = in_pixels(tab, 1)
  rows = List.filled_by(48, row => 478.0 * scale - F64(row) / 3.0)
  columns = List.filled_by(right - left, column => F64(left + column) * scale)
  rows.count(y => columns.any(x => tab.color_at(css("#mill"), x, y).b > 150)) / 3
}

test "on a phone, a vat's strength is in 11 pixel type, at rest and in a trace" {
  set_time_limit(120s)
  tab = on_a_phone(milk_day(), 390, 800, pixel_ratio: 3.0)
  dye_at(tab, 29)
  for key in ["escape", "left"] {
    tab.press(key)
    wait(200ms)
    expect lettering_height(tab, 335, 350) >= 8
  }
}
