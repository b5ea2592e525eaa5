import test_tabs { BrowserTab }
import ../player { color_at, dripping_mill, dye_at }

with test_tabs

// The table is dark brown, and both chalk and brass are much lighter.
fn is_marked(tab: BrowserTab, x: Int, y: Int) -> Bool {
  color_at(tab, x, y, canvas: "#table").r > 180
}

// The first streak is on patch 114, which is at 122 + 114 × 750 / 800, or 229.
test "a streak has a chalk tick above it, and the glass round it once it's traced" {
  tab = dripping_mill()
  dye_at(tab, 20)
  expect is_marked(tab, 229, 13) and not is_marked(tab, 200, 13)
  expect not is_marked(tab, 232, 125)
  tab.click("Next streak")
  expect is_marked(tab, 232, 125)
}
