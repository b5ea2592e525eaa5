import test_tabs { css, wait }
import ../player { color_at, dripping_mill, dye_at, open_mill, text_of, threaded_mill }

with test_tabs

// The chalk marks make a dip of 1.85 m and an airing of 7.70 m. At 29 cm/s, fresh liquor would give
// 26 × (1 − e^(−6.4/3)) × (1 − e^(−26.6/10)), or 21.3. Weakening and drips take 6.5% off that.
test "a run left to itself ends in a sale, and leads to the next order" {
  tab = threaded_mill()
  tab.type("Winding speed", "29")
  expect text_of(tab, "#journey li").starts_with("Vat A 6.4 s 1.85 m | Air 26.6 s 7.70 m")
  tab.click("Run the mill")
  wait(16s)
  expect tab.texts(css("#terms li")) == [
    "Shade 20.0, within 1.0 19.9 ✓",
    "Fades by 2.0 at most 1.1 ✓",
    "No streaks 0 ✓",
    "Wound within 3:30 3:07 ✓",
  ]
  expect text_of(tab, "#estimate") == "takes 3:07"
  expect text_of(tab, "#report h2") == "Sold, and faultless"
    and tab.count(css("#report .earned")) == 3
  tab.click("Next order")
  expect text_of(tab, "cite") == "Tom Reed, the ferryman" and tab.count(css("#report")) == 0
}

test "the wrong shade is sent back, and looks wrong beside the swatch" {
  tab = threaded_mill()
  swatch = color_at(tab, 90, 81, canvas: "#table")
  dye_at(tab, 10)
  expect text_of(tab, "#report h2") == "Sent back: 4.8 too deep"

  // The vat holds 12,200 patches' worth, so 800 weaken it by 6.3%, and 6.3% of 25.6 is 1.6.
  expect text_of(tab, "#terms b") == "24.8 ✗ | 1.6 ✓ | 0 ✓ | 9:01 ✗"
  (head, tail) =
    (color_at(tab, 130, 81, canvas: "#table"), color_at(tab, 865, 81, canvas: "#table"))
  expect head.r < tail.r < swatch.r - 8

  dye_at(tab, 40)
  expect text_of(tab, "#report h2") == "Sent back: 3.8 too pale"
  expect color_at(tab, 499, 81, canvas: "#table").r > swatch.r + 8

  // What's left after 19.4 s of air is e^(−1.94), or 14%, of about 19.
  expect text_of(tab, "#report p").starts_with("The rinse took 2.7 that")

  dye_at(tab, 29)
  expect (color_at(tab, 499, 81, canvas: "#table").r - swatch.r).abs() <= 3
}

test "cloth that misses the vat comes out undyed" {
  tab = open_mill()
  tab.click("Tie on")
  dye_at(tab, 20)
  expect text_of(tab, "#report h2") == "Sent back: 20.0 too pale"
}

test "a streaky bolt of the right shade sells for two seals, and the daybook agrees" {
  tab = dripping_mill()
  dye_at(tab, 35)
  [shade, fade, streaks, time] =
    tab.texts(css("#terms b")).map(mark => Text(mark.cut(' ').0)) else panic("there are four terms")
  expect text_of(tab, "#terms b:not(.met)") == "{streaks} ✗"
  expect text_of(tab, "#report h2") == "Sold: a true match"
  expect text_of(tab, "#daybook tbody tr")
    == "1 Best 35 cm/s {shade} {fade} {streaks} {time} Sold Thread again"
  for place in ["#report", "#daybook", "[role=tab]"] {
    expect tab.count(css("{place} .earned")) == 2
  }
}
