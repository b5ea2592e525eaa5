import test_tabs
import ../player { dye_at, open_mill, press_at, text_of }
import ../rules/geometry { Point }
import ../rules/samples { over_the_rinse }

with test_tabs

test "the timings are their lengths over the speed" {
  tab = open_mill()
  expect text_of(tab, "#journey li") == "The cloth doesn’t go into a vat yet."

  // The dip is 68 down from the surface, 120 along, 68 up, and two quarter turns of 15.7.
  // The airing is 242 up, 21 round, 451 across, 8 round and 61 down to the water.
  press_at(tab, [Point(252, 250), Point(252, 410), Point(372, 410), Point(372, 100)])
  tab.click("Tie on")
  expect text_of(tab, "#journey li").starts_with("Vat A 14.3 s 2.85 m | Air 39.3 s 7.85 m | Rinse")
  tab.type("Winding speed", "50")
  expect text_of(tab, "#journey li").starts_with("Vat A 5.7 s 2.85 m | Air 15.7 s 7.85 m | Rinse")

  // That's 40 m of cloth, and about 15.75 m of path.
  expect text_of(tab, "#pace") == "50 cm/s" and text_of(tab, "#estimate") == "takes 1:52"
}

test "the timings name the vat that the cloth goes into, and give that vat's strength" {
  tab = open_mill()
  tab.click("Azure")
  press_at(tab, over_the_rinse)
  tab.click("Tie on")
  dye_at(tab, 50)
  tab.press("left")
  expect text_of(tab, "#journey .dip") == "Vat B 5.5 s strength 22.0"
}
