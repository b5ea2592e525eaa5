// Steps that a player takes, for page tests. Places are in the dye house's own centimeters.
import json
import test_tabs { BrowserTab, TestColor, css, open_blank_tab, open_tab, wait }
import ./rules/geometry { Point }
import ./rules/ledger { Account, Ledger, Plan }
import ./rules/orders { Order }
import ./rules/samples { chalk_marks, leaning_back }

pub fn open_mill() -> BrowserTab {
  tab = open_tab("/")
  tab.set_frame_rate(5)
  tab
}

// Closes a tab, and opens its saved game on a phone. Use this for every test of a phone: `resize`
// alone only makes a small window, without a touch screen's larger type and buttons.
pub fn on_a_phone(
  earlier: BrowserTab,
  width: Int,
  height: Int,
  pixel_ratio: F64 = 1.0,
) -> BrowserTab {
  earlier.close()
  tab = open_blank_tab()
  tab.add_touch_screen()
  tab.resize(width, height, pixel_ratio: pixel_ratio)
  tab.set_frame_rate(5)
  tab.visit("/")
  tab
}

pub fn scrolled(tab: BrowserTab) -> F64 { -tab.bounding_box(css("main")).y }

// The first order, threaded along its chalk marks and ready to run.
pub fn threaded_mill() -> BrowserTab {
  tab = open_mill()
  press_at(tab, chalk_marks)
  tab.click("Tie on")
  tab
}

// The first order, threaded so that it streaks.
pub fn dripping_mill() -> BrowserTab {
  tab = open_mill()
  press_at(tab, leaning_back)
  tab.click("Tie on")
  tab
}

pub fn in_pixels(tab: BrowserTab, length: Int) -> F64 {
  F64(length) * tab.bounding_box(css("#mill")).width / 900.0
}

pub fn point(tab: BrowserTab, x: Int, y: Int) {
  tab.point_at(css("#mill"), in_pixels(tab, x), in_pixels(tab, y))
}

pub fn press_at(tab: BrowserTab, places: [Point]) {
  for place in places {
    point(tab, place.x, place.y)
    tab.pointer_down()
    tab.pointer_up()
  }
}

pub fn drag(tab: BrowserTab, from: Point, to: Point) {
  point(tab, from.x, from.y)
  tab.pointer_down()
  point(tab, to.x, to.y)
  tab.pointer_up()
}

pub fn color_at(tab: BrowserTab, x: Int, y: Int, canvas: Str = "#mill") -> TestColor {
  wait(200ms)
  tab.color_at(css(canvas), in_pixels(tab, x), in_pixels(tab, y))
}

pub fn has_roller_at(tab: BrowserTab, x: Int, y: Int) -> Bool {
  brass = color_at(tab, x - 6, y)
  brass.a == 255 and brass.r > 180 and brass.b < 110
}

pub fn has_rollers_at(tab: BrowserTab, places: [Point]) -> Bool {
  places.all(place => has_roller_at(tab, place.x, place.y))
}

// Whether a dark figure here is 6 pixels tall, as those of 9 pixel type are. It takes a screen
// with a pixel ratio of 3.
pub fn has_legible_figure(tab: BrowserTab, x: Int, y: Int) -> Bool {
  scale = in_pixels(tab, 1)
  inked = List.filled_by(25, row => {
    [0, -2, 2, -4, 4, -6, 6].any(column => {
      across = F64(x) * scale + F64(column) / 3.0
      color = tab.color_at(css("#mill"), across, F64(y) * scale + F64(row - 12) / 3.0)
      color.a > 200 and color.r < 140
    })
  })

  inked.chunks_by(it => it).any(rows => rows[0] and rows.size >= 3 * 6)
}

pub fn text_of(tab: BrowserTab, selector: Str) -> Text { tab.texts(css(selector)).join(" | ") }

pub fn dye_at(tab: BrowserTab, speed: Int) {
  tab.type("Winding speed", "{speed}")
  tab.click("Run the mill")
  tab.click("Skip to the bolt")
  wait(2s)
}

// Milk blue's day, opened by selling its order along the chalk marks at 29 cm/s.
pub fn milk_day() -> BrowserTab {
  tab = threaded_mill()
  dye_at(tab, 29)
  tab.click("A day’s work")
  tab
}

// That day once Goody Marsh has bought its first bolt, which leaves five bolts, two measures and
// vat A at 24.6.
pub fn after_one_bolt() -> BrowserTab {
  tab = milk_day()
  dye_at(tab, 29)
  tab
}

// The cloth and woad that are left, and then each vat's strength.
pub fn stores(tab: BrowserTab) -> Text { text_of(tab, "#stock, #stores b") }

// Picks one of the day's customers, counting from 1.
pub fn pick_customer(tab: BrowserTab, place: Int) {
  tab.click(css("#customers button:nth-child({place})"))
}

// A room's day, opened from a save in which its order has sold and has this threading.
pub fn day_in(order: Order, rollers: [Point]) -> BrowserTab {
  var ledger = Ledger {}
  draft = Plan { rollers, is_tied: true }
  ledger.open(order) = Account { draft, best: 0 }
  tab = open_mill()
  tab.store(:local, "woad-mill", json.encode(ledger))
  tab.store(:local, "woad-mill-order", json.encode(order))
  tab.reload()
  tab.click("A day’s work")
  tab
}
