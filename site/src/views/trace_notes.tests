import test_tabs { BrowserTab, css, wait }
import ../player {
  color_at, drag, dye_at, has_roller_at, in_pixels, open_mill, point, press_at, text_of,
  threaded_mill,
}

with test_tabs

// The cloth comes up from roller 3 and leans back, first of all over the span that went down to it.
fn streaky_bolt() -> BrowserTab {
  tab = open_mill()
  press_at(tab, [(150, 240), (310, 325), (410, 420), (200, 60)])
  tab.click("Tie on")
  dye_at(tab, 20)
  tab
}

test "pointing at the tail blames the weakened vat, until the pointer leaves" {
  tab = threaded_mill()
  dye_at(tab, 10)
  tab.point_at(css("#table"), in_pixels(tab, 885), 60.0)
  expect text_of(tab, "#trace")
    == "At 39.95 m, the shade is 24.1. Weaker liquor left it 1.6 paler than the head."

  // The vat began at 26, and has lost 6.3%.
  expect text_of(tab, "#journey small") == "strength 24.4 | blue 24.1 | blue 24.1"
  point(tab, 600, 400)
  expect text_of(tab, "#journey small") == "1.85 m | 7.70 m | 1.00 m"
}

test "a streak is traced to its drip, even after the rollers have been moved" {
  tab = streaky_bolt()
  tab.click("Next streak")
  expect text_of(tab, "#trace .stain").starts_with(
    "A drop fell from between rollers 3 and 4, landed between rollers 2 and 3, and added"
  )
  first = text_of(tab, "#trace")
  drag(tab, (200, 60), (300, 60))
  expect tab.count(css("#trace .stain")) == 0 and has_roller_at(tab, 300, 60)
  tab.click("Next streak")
  expect text_of(tab, "#trace") == first and has_roller_at(tab, 200, 60)
  tab.click("Previous streak")
  expect text_of(tab, "#trace") != first
  tab.click("Next streak")
  expect text_of(tab, "#trace") == first
}

test "a streak is drawn where it's said to be, and pointing near it finds it" {
  tab = streaky_bolt()
  tab.click("Next streak")
  said = text_of(tab, "#trace")
  patch = tab.attribute(css("#table"), "aria-valuenow")?.to_int() else panic("nothing is traced")
  x = 122 + patch * 750 / 800
  expect color_at(tab, x, 72, canvas: "#table").r < color_at(tab, x, 25, canvas: "#table").r - 6
  tab.click("Previous streak")
  tab.point_at(css("#table"), in_pixels(tab, x - 4), 60.0)
  expect text_of(tab, "#trace") == said
}

fn has_red_in_row(tab: BrowserTab, y: Int) -> Bool {
  wait(200ms)
  scale = in_pixels(tab, 1)
  for x in 240..380 {
    color = tab.color_at(css("#mill"), F64(x) * scale, F64(y) * scale)
    if color.a > 200 and color.r > 190 and color.g < 80 { return true }
  }

  false
}

test "a drip that will land on cloth is marked in red beforehand" {
  tab = streaky_bolt()
  expect has_red_in_row(tab, 306)

  // Now the cloth leans forward instead, and drips into the vat.
  drag(tab, (200, 60), (430, 60))
  expect text_of(tab, "#hint").starts_with("Drag a roller") and not has_red_in_row(tab, 306)
}

// Three drips hit, each time that 48, 59 and 47 patches have passed them. They land 67, 82 and 96
// patches further back, so of the 800 patches they stain 733 / 48, 718 / 59 and 704 / 47.
test "the streaks are counted, and a traced one lights up its own drip" {
  tab = streaky_bolt()
  expect tab.texts(css("#terms li"))[2] == "No streaks {15 + 12 + 14} ✗"
  tab.click("Next streak")
  (guilty, innocent) = (color_at(tab, 321, 292), color_at(tab, 272, 250))
  expect guilty.a == 255 and guilty.r > guilty.g + 50 and innocent.a < 50
}
