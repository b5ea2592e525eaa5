import test_tabs { BrowserTab, css, wait }
import ../player {
  color_at, drag, dripping_mill, dye_at, has_roller_at, in_pixels, open_mill, point, press_at,
  text_of, threaded_mill,
}
import ../rules/geometry { Point }

with test_tabs

fn streaky_bolt() -> BrowserTab {
  tab = dripping_mill()
  dye_at(tab, 20)
  tab
}

test "pointing at the tail blames the weakened vat, until the pointer leaves" {
  tab = threaded_mill()
  dye_at(tab, 10)
  tab.point_at(css("#table"), in_pixels(tab, 885), 60.0)
  expect text_of(tab, "#trace")
    == "At 39.95 m, the shade is 24.1. Weaker liquor left it 1.6 paler than the head."

  // The vat began at 26, and has lost 6.3%.
  expect text_of(tab, "#journey small") == "strength 24.4 | blue 24.1 | blue 24.1"
  point(tab, 600, 400)
  expect text_of(tab, "#journey small") == "1.85 m | 7.70 m | 1.00 m"
}

test "a streak is traced to its drip, even after the rollers have been moved" {
  tab = streaky_bolt()
  tab.click("Next streak")
  expect text_of(tab, "#trace .stain").starts_with(
    "A drop fell from between rollers 3 and 4, landed between rollers 2 and 3, and added"
  )
  first = text_of(tab, "#trace")
  drag(tab, Point(200, 60), Point(300, 60))
  expect tab.count(css("#trace .stain")) == 0 and has_roller_at(tab, 300, 60)
  tab.click("Next streak")
  expect text_of(tab, "#trace") == first and has_roller_at(tab, 200, 60)
  tab.click("Previous streak")
  expect text_of(tab, "#trace") != first
  tab.click("Next streak")
  expect text_of(tab, "#trace") == first
}

test "a streak is drawn where it's said to be, and pointing near it finds it" {
  tab = streaky_bolt()
  tab.click("Next streak")
  said = text_of(tab, "#trace")
  patch = tab.attribute(css("#table"), "aria-valuenow")?.to_int() else panic("nothing is traced")
  x = 122 + patch * 750 / 800
  expect color_at(tab, x, 72, canvas: "#table").r < color_at(tab, x, 25, canvas: "#table").r - 6
  tab.click("Previous streak")
  tab.point_at(css("#table"), in_pixels(tab, x - 4), 60.0)
  expect text_of(tab, "#trace") == said
}

fn has_red_in_row(tab: BrowserTab, y: Int) -> Bool {
  wait(200ms)
  scale = in_pixels(tab, 1)
  for x in 240..380 {
    color = tab.color_at(css("#mill"), F64(x) * scale, F64(y) * scale)
    if color.a > 200 and color.r > 190 and color.g < 80 { return true }
  }

  false
}

test "a drip that will land on cloth is marked in red beforehand" {
  tab = streaky_bolt()
  expect has_red_in_row(tab, 306)

  // Now the cloth leans forward instead, and drips into the vat.
  drag(tab, Point(200, 60), Point(430, 60))
  expect text_of(tab, "#hint").starts_with("Drag a roller") and not has_red_in_row(tab, 306)
}

// Three drips hit, each time that 48, 59 and 47 patches have passed them. They land 67, 82 and 96
// patches further back, so of the 800 patches they stain 733 / 48, 718 / 59 and 704 / 47.
test "the streaks are counted, and a traced one lights up its own drip" {
  tab = streaky_bolt()
  expect tab.texts(css("#terms li"))[2] == "No streaks {15 + 12 + 14} ✗"
  tab.click("Next streak")
  (guilty, innocent) = (color_at(tab, 321, 292), color_at(tab, 272, 250))
  expect guilty.a == 255 and guilty.r > guilty.g + 50 and innocent.a < 50
}

// A drop is 1/120 of the loose dye of 48 patches. They left the vat with 25 points, and 4.7 s of
// air has left them 15.5, so it holds 6.2. The next drip's 59 patches have 12.3 left, which makes
// 6.1. The first is shown as 6.3, since it takes the shade from 24.3 to 30.6.
test "a trace gives the ground's shade, and what each drop added to it" {
  tab = streaky_bolt()
  tab.click("Next streak")
  expect tab.texts(css("#trace p")) == [
    "At 5.70 m, the shade is 24.3. Weaker liquor left it 0.2 paler than the head.",
    "A drop fell from between rollers 3 and 4, landed between rollers 2 and 3, and added 6.3.",
  ]
  tab.click("Next streak")
  expect text_of(tab, "#trace .stain")
    == "A drop fell from between rollers 3 and 4, landed between rollers 1 and 2, and added 6.1."

  // Both of those drips hit patch 258, which is 4 × 48 + 66 and 3 × 59 + 81.
  tab.point_at(css("#table"), in_pixels(tab, 122 + 258 * 750 / 800), 60.0)
  expect tab.count(css("#trace .stain")) == 2
}

test "a trace is timed at its bolt's speed, even after the speed has been changed" {
  tab = streaky_bolt()
  tab.type("Winding speed", "50")
  expect text_of(tab, "#journey b") == "Vat A 4.4 s | Air 21.0 s | Rinse 2.0 s"
  tab.click("Next streak")
  expect text_of(tab, "#journey b") == "Vat A 11.0 s | Air 52.5 s | Rinse 5.0 s"
}

test "33 cm of wet cloth over a span has a red plumb line, and streaks that trace back to it" {
  tab = open_mill()
  press_at(tab, [Point(250, 300), Point(390, 380), Point(350, 190)])
  tab.click("Tie on")
  tab.type("Winding speed", "25")
  expect has_red_in_row(tab, 299)
  dye_at(tab, 25)
  tab.click("Next streak")
  expect text_of(tab, "#trace .stain").starts_with(
    "A drop fell from between roller 3 and the rinse, landed between rollers 2 and 3, and added"
  )
  expect tab.texts(css("#terms b"))[3] == "3:32 ✗"
}

// The figure that follows each use of a phrase, in tenths.
fn figures_after(phrase: Str, text: Str) -> List<Int> {
  text.split_text(phrase).list()[1..].map(rest => {
    (whole, some(fraction)) = rest.cut('.') else panic("there's no point")
    "{whole}{fraction[..1]}".to_int() else panic("there's no figure")
  })
}

test "every streak's shade and what its drops added sum to the timings' last blue" {
  set_time_limit(120s)
  tab = streaky_bolt()
  for _ in 0..41 {
    tab.click("Next streak")
    story = text_of(tab, "#trace")
    figures = figures_after("shade is ", story) + figures_after("added ", story)
    expect figures_after("blue ", text_of(tab, "#journey .rinse")) == [figures.sum()]
  }
}
