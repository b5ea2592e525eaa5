import test_tabs { css, wait }
import ../player { day_in, drag, dye_at, milk_day, pick_customer, stores, text_of }

with test_tabs

const too_strong = "Refused: a measure would make vat A stronger than fresh. It stays in the sack."

test "a measure that would pass fresh stays in the sack, and no Undo, Stop or reload changes that" {
  set_time_limit(120s)
  tab = milk_day()
  tab.click("Feed vat A")
  expect text_of(tab, "#notice") == too_strong
  expect stores(tab) == "Cloth for 6 bolts · 2 measures of woad | 26.0"
  drag(tab, (450, 80), (500, 150))
  drag(tab, (500, 150), (450, 80))
  dye_at(tab, 29)
  expect text_of(tab, "#notice") == ""

  left = "Cloth for 5 bolts · 1 measure of woad | 25.6"
  tab.click("Feed vat A")
  expect stores(tab) == left and text_of(tab, "#notice") == ""
  tab.click("Feed vat A")
  expect stores(tab) == left and text_of(tab, "#notice") == too_strong
  tab.click("Undo")
  tab.click("Run the mill")
  wait(7s)
  expect tab.is_disabled("Feed vat A")
  for button in ["Stop", "Run the mill"] { tab.press_in(button, "enter") }
  wait(2s)
  tab.reload()
  expect stores(tab) == left
}

test "each vat is fed by itself, and a trace finds it as it was for that bolt" {
  set_time_limit(120s)
  tab = day_in(:azure, [(115, 220), (175, 420), (215, 200), (500, 200)])
  pick_customer(tab, 3)
  dye_at(tab, 40)
  expect text_of(tab, "#report h2") == "Sent back: 7.5 too pale"
  expect tab.texts(css("#stores .vat span"))
    == ["Vat A 51.6 of 60.0 +3.5 a feed", "Vat B 22.0 of 22.0 +0.5 a feed"]
  tab.click("Feed vat B")
  expect text_of(tab, "#notice") == too_strong.replace("vat A", "vat B")
  for strength in ["55.0", "58.5", "58.5"] {
    tab.click("Feed vat A")
    expect text_of(tab, "#stores b") == "{strength} | 22.0"
  }

  expect text_of(tab, "#notice") == too_strong
  expect text_of(tab, "#stock") == "Cloth for 5 bolts · 1 measure of woad"

  // The head leaves the vat 27 patches into the run, which have taken a little.
  tab.press_in("Place on the bolt", "left")
  expect text_of(tab, "#journey .dip small") == "strength 59.8"
  dye_at(tab, 40)
  tab.press("left")
  expect text_of(tab, "#journey .dip small") == "strength 58.3"
}
