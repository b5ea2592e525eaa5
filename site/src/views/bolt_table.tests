import random
import test_tabs { BrowserTab, TestColor, css, wait }
import ../player {
  color_at, dripping_mill, dye_at, in_pixels, milk_day, open_mill, press_at, text_of,
}
import ../paint/color { color_of_shade }
import ../rules/orders { Order }
import ../rules/samples { finished, over_the_rinse }

with test_tabs

// The table is dark brown, and both chalk and brass are much lighter.
fn is_marked(tab: BrowserTab, x: Int, y: Int) -> Bool {
  color_at(tab, x, y, canvas: "#table").r > 180
}

// The first streak is on patch 114, which is at 122 + 114 × 750 / 800, or 229.
test "a streak has a chalk tick above it, and the glass round it once it's traced" {
  tab = dripping_mill()
  dye_at(tab, 20)
  expect is_marked(tab, 229, 13) and not is_marked(tab, 200, 13)
  expect not is_marked(tab, 232, 125)
  tab.click("Next streak")
  expect is_marked(tab, 232, 125)
}

fn faintly_stained_bolt() -> BrowserTab {
  tab = open_mill()
  tab.click("Azure")
  press_at(tab, over_the_rinse)
  tab.click("Tie on")
  dye_at(tab, 50)
  tab
}

fn point_at_patch(tab: BrowserTab, patch: Int) {
  tab.point_at(
    css("#table"),
    in_pixels(tab, 1) * (122.0 + (F64(patch) + 0.5) * 750.0 / 800.0),
    60.0,
  )
}

// Goes to the nearest meter, and from there a patch at a time.
fn step_along(tab: BrowserTab, patches: Int) {
  meters = (patches + 10) / 20
  rest = patches - 20 * meters
  for _ in 0..meters { tab.press("right") }
  for _ in 0..rest.abs() {
    tab.press(if rest > 0 { "up" } else { "down" })
  }
}

// Patch 27 has a faint stain, and patch 30 has a streak.
test "a faint stain beside a streak can be traced" {
  tab = faintly_stained_bolt()
  point_at_patch(tab, 27)
  expect text_of(tab, "#trace").starts_with("At 1.35 m")

  // It's too faint to take the shade on to the next tenth.
  expect text_of(tab, "#trace .stain").ends_with("added 0.0.")
}

test "every stain on a bolt can be traced, both by pointing and by keys alone" {
  set_time_limit(5m)
  mill = finished(Order.azure.house(), over_the_rinse, 50)

  tab = faintly_stained_bolt()
  uses_keys = each(false, true)
  var reached = 0
  for index, patch in mill.patches {
    if patch.stains.is_empty() { continue }
    if uses_keys { step_along(tab, index - reached) } else { point_at_patch(tab, index) }

    reached = index
    expect tab.attribute(css("#table"), "aria-valuenow") == "{index}"
    expect tab.count(css("#trace .stain")) == patch.stains.size
  }
}

// Milk blue's day, ended by six bolts for Goody Marsh that were all too pale.
fn ended_day(is_motion_reduced: Bool) -> BrowserTab {
  tab = milk_day()
  tab.set_reduced_motion(is_motion_reduced)
  tab.type("Winding speed", "60")
  for _ in 0..6 {
    for button in ["Run the mill", "Skip to the bolt"] { tab.press_in(button, "enter") }
  }

  wait(2s)
  tab
}

// The swatch, and then the bolt from its head to its roll.
fn colors_on_table(tab: BrowserTab) -> List<TestColor> {
  [90, 140, 300, 499, 700, 860, 876].map(x => color_at(tab, x, 100, canvas: "#table"))
}

test "an ended day's own bolt is back on the table after one has been dyed for the order" {
  set_time_limit(5m)
  tab = ended_day(each(true, false))
  ended = colors_on_table(tab)
  tab.click("The order")
  dye_at(tab, 10)
  expect text_of(tab, "#terms li:first-child b") == "24.8 ✗"
  tab.click("A day’s work")
  wait(2s)
  expect text_of(tab, "#terms li:first-child b, #report h2") == "9.0 ✗ | Sent back: 11.0 too pale"
  expect colors_on_table(tab) == ended and ended[3].r > ended[0].r + 20
}

// The weave moves a color by a few levels, and a point of shade is about four.
fn has_shade(tab: BrowserTab, x: Int, figure: Str) -> Bool {
  tenths = figure.replace(".", "").to_int() else panic("a shade is a figure")
  (F64(color_at(tab, x, 100, canvas: "#table").r) - color_of_shade(tenths).red).abs() <= 6.0
}

// The figures read as "Shade 20.0, within 1.0 9.0 ✗", and end at the 1.0 if there's no bolt.
fn matches_figures(tab: BrowserTab) -> Bool {
  line = text_of(tab, "#terms li:first-child").replace(",", "")
  figures = line.split(' ').list()
  has_shade(tab, 90, figures[1]) and match figures.get(4) {
    some(shade) => has_shade(tab, 499, shade)
    none => [140, 499].all(x => color_at(tab, x, 100, canvas: "#table").b < 80)
  }
}

test "whatever a player does, the table has the swatch and the bolt that its figures describe" {
  set_time_limit(5m)
  tab = ended_day(each(true, false))
  var rng = random.new(1)
  for _ in 0..30 {
    match rng.below(8) {
      0..=2 => tab.press_in(css("#work [aria-pressed=false]"), "enter")
      3..=5 => {
        tab.press_in("The order", "enter")
        tab.type("Winding speed", "{10 + rng.below(30)}")
        for button in ["Run the mill", "Skip to the bolt"] { tab.press_in(button, "enter") }
      }
      6 => for _ in 0..2 { tab.press("r") }
      else => tab.reload()
    }

    // The next step may come before the bolt has unrolled, or even begun to.
    pause = [0s, 200ms, 2s, 2s][rng.below(4)]
    wait(pause)
    if pause == 2s { expect matches_figures(tab) }
  }
}
