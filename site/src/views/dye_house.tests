import test_tabs { css }
import ../player { color_at, drag, has_roller_at, in_pixels, open_mill, press_at, text_of }
import ../rules/geometry { Point }
import ../rules/samples { chalk_marks }

with test_tabs

test "pressing hangs rollers, the cloth follows them, and the rinse ties it on" {
  tab = open_mill()
  press_at(tab, chalk_marks)
  expect text_of(tab, "#spares") == "1 roller left" and has_roller_at(tab, 450, 80)
  expect color_at(tab, 375, 247).b > 200 and color_at(tab, 615, 199).a < 255
  press_at(tab, [Point(758, 334)])
  expect tab.is_visible("Untie") and color_at(tab, 615, 199).a == 255
}

test "a crossing is refused, in so many words" {
  tab = open_mill()
  press_at(tab, [Point(400, 250), Point(400, 100), Point(200, 300)])
  expect text_of(tab, "#hint") == "Refused: the cloth would cross itself."
  expect text_of(tab, "#spares") == "2 rollers left" and not has_roller_at(tab, 200, 300)
}

test "a roller can be moved and taken down, and each can be undone" {
  tab = open_mill()
  press_at(tab, chalk_marks)
  drag(tab, Point(450, 80), Point(600, 400))
  expect text_of(tab, "#hint") == "The cloth scrapes on the woodwork between rollers 2 and 3."
  tab.click("Take down roller")
  expect not has_roller_at(tab, 600, 400) and tab.is_disabled("Take down roller")
  tab.click("Undo")
  expect has_roller_at(tab, 600, 400)
  tab.click("Undo")
  expect has_roller_at(tab, 450, 80)
  tab.click("Redo")
  expect has_roller_at(tab, 600, 400)
  tab.click("Unthread all")
  expect text_of(tab, "#spares") == "4 rollers left"
}

test "a second finger is ignored, and an interrupted drag puts the roller back" {
  tab = open_mill()
  press_at(tab, [Point(200, 100)])
  tab.finger_down(css("#mill"), in_pixels(tab, 200), in_pixels(tab, 100))
  tab.finger_down(css("#mill"), in_pixels(tab, 600), in_pixels(tab, 100), finger: 2)
  tab.finger_up(finger: 2)
  tab.finger_move(css("#mill"), in_pixels(tab, 300), in_pixels(tab, 150))
  expect has_roller_at(tab, 300, 150) and text_of(tab, "#spares") == "3 rollers left"
  tab.cancel_touch()
  expect has_roller_at(tab, 200, 100)
}
