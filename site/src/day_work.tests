import test_tabs { css }
import ./player { drag, dye_at, has_roller_at, milk_day, open_mill, text_of, threaded_mill }

with test_tabs

test "a room's day opens once its order has sold, with the order's threading and speed" {
  tab = threaded_mill()
  dye_at(tab, 60)
  expect tab.is_disabled("A day’s work")
  expect text_of(tab, "#work p") == "Sell this order to open a day’s work here."
  dye_at(tab, 29)
  tab.click("A day’s work")
  expect text_of(tab, "#work [aria-pressed=true]") == "A day’s work"
  expect has_roller_at(tab, 450, 80) and tab.value("Winding speed") == "29"
  expect tab.count(css("#report")) == 0
  tab.click("Watchet")
  expect tab.is_disabled("A day’s work")
    and text_of(tab, "#work [aria-pressed=true]") == "The order"
}

test "a save from before there were days has one open where an order sold, even with no seals" {
  tab = open_mill()
  draft = `"draft":{"rollers":[],"is_tied":false,"speed":31}`
  tab.store(:local, "woad-mill", `{"accounts":{"azure":{` + draft + `,"attempts":[],"best":0}}}`)
  tab.reload()
  expect tab.is_disabled("A day’s work")
  tab.click(css("[role=tab]:nth-child(4)"))
  tab.click("A day’s work")
  expect tab.value("Winding speed") == "31"
}

test "a day has its own threading and speed, through a reload and a visit to another room" {
  tab = milk_day()
  ledger = tab.stored(:local, "woad-mill")
  drag(tab, (450, 80), (500, 150))
  tab.type("Winding speed", "41")
  tab.reload()
  expect text_of(tab, "#work [aria-pressed=true]") == "A day’s work"
  expect has_roller_at(tab, 500, 150) and tab.value("Winding speed") == "41"

  // Nor can Undo carry one's threading to the other.
  drag(tab, (500, 150), (520, 100))
  tab.click("The order")
  expect has_roller_at(tab, 450, 80) and tab.value("Winding speed") == "29"
  expect tab.is_disabled("Undo") and tab.stored(:local, "woad-mill") == ledger

  tab.type("Winding speed", "12")
  for target in ["Watchet", css("[role=tab]:first-child"), "A day’s work"] { tab.click(target) }
  expect has_roller_at(tab, 520, 100) and tab.value("Winding speed") == "41"
}
