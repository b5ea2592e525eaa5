// Two tabs that dye, feed or restart at once. Two that rethread are in saving.tests.
import test_tabs { BrowserTab, css, wait }
import ./player {
  after_one_bolt, dye_at, milk_day, open_mill, pick_customer, stores, text_of, threaded_mill,
}

with test_tabs

fn skip(tab: BrowserTab) { tab.press_in("Skip to the bolt", "enter") }

fn is_uncounted(tab: BrowserTab, deed: Str) -> Bool {
  text_of(tab, "#notice")
    == "That bolt wasn’t counted, because another tab {deed} during the run. It cost no dye and no cloth."
}

test "two tabs that run at once both get into the daybook" {
  set_time_limit(120s)
  first = threaded_mill()
  second = open_mill()
  for tab in [first, second] { tab.click("Run the mill") }
  for tab in [first, second] { tab.click("Skip to the bolt") }
  expect first.count(css("#daybook tbody tr")) == 2
}

test "a bolt isn't counted if another tab feeds a vat during its run" {
  set_time_limit(120s)
  first = after_one_bolt()
  second = open_mill()
  first.click("Run the mill")
  second.click("Feed vat A")
  wait(16s)
  expect is_uncounted(first, "fed a vat") and first.count(css("#report")) == 0
  for tab in [first, second] {
    expect stores(tab) == "Cloth for 5 bolts · 1 measure of woad | 25.6"
  }
}

test "nor if it restarts the day, even one that was fresh" {
  set_time_limit(120s)
  first = milk_day()
  second = open_mill()
  first.click("Run the mill")
  second.click("Start the day again")
  skip(first)
  expect is_uncounted(first, "started this day again") and first.is_focused(css("#notice"))
  expect stores(first) == "Cloth for 6 bolts · 2 measures of woad | 26.0"
}

test "of two tabs that run at once, only the first to finish has its bolt counted" {
  set_time_limit(120s)
  first = milk_day()
  second = open_mill()
  for tab in [first, second] { tab.click("Run the mill") }
  for tab in [second, first] { skip(tab) }
  expect is_uncounted(first, "dyed a bolt") and text_of(second, "#notice") == ""
  expect stores(first) == "Cloth for 5 bolts · 2 measures of woad | 24.6"
}

test "a run keeps its customer and is counted, though another tab picks, rethreads or sells an order" {
  set_time_limit(120s)
  first = milk_day()
  second = open_mill()
  first.click("Run the mill")
  pick_customer(second, 4)
  second.click("Untie")
  second.click("The order")
  dye_at(second, 29)
  expect text_of(first, "#job") == "Dyeing for Goody Marsh, 20.0"
  skip(first)
  expect text_of(first, "#daybook tbody tr").starts_with("1 Goody Marsh, 20.0 29 cm/s 19.9")
}

test "a run can still be stopped after another tab has ended the day" {
  set_time_limit(120s)
  first = milk_day()
  second = open_mill()
  second.type("Winding speed", "60")
  first.click("Run the mill")
  for _ in 0..6 {
    second.press_in("Run the mill", "enter")
    skip(second)
  }

  first.click("Stop")
  expect first.is_disabled("Run the mill") and text_of(first, "#terms li b").starts_with("9.0")
}

test "a tab that hasn't yet heard of another's work can't spend its measure again, or undo it" {
  set_time_limit(120s)
  tab = after_one_bolt()
  unfed = tab.stored(:local, "woad-mill-days")
  tab.click("Feed vat A")
  fed = tab.stored(:local, "woad-mill-days")
  for buttons in [("Feed vat A", "Feed vat A"), ("Run the mill", "Skip to the bolt")] {
    tab.store(:local, "woad-mill-days", unfed)
    tab.store(:local, "woad-mill-days", fed, is_heard: false)
    for button in [buttons.0, buttons.1] { tab.press_in(button, "enter") }
    expect tab.stored(:local, "woad-mill-days") == fed
  }
}

test "a bolt isn't counted if another tab takes back a measure during its run" {
  set_time_limit(120s)
  first = after_one_bolt()
  second = open_mill()
  for button in ["Feed vat A", "Run the mill"] { first.click(button) }
  second.click("Take back a measure")
  skip(first)
  expect is_uncounted(first, "took back a measure")
  for tab in [first, second] {
    expect stores(tab) == "Cloth for 5 bolts · 2 measures of woad | 24.6"
  }
}

// An older page has to be able to read the save, so it has no word for taking back.
test "the reason that a bolt isn't counted is the other tab's last deed, even after it reloads" {
  set_time_limit(120s)
  (feeds_again, deed, strength, saved) = each(
    (false, "took back a measure", "24.6", `"fed":[],"turn":3,"latest":"fed","taken_back_on":3`),
    (true, "fed a vat", "25.6", `"fed":[0],"turn":4,"latest":"fed","taken_back_on":3`),
  )
  first = after_one_bolt()
  second = open_mill()
  first.click("Run the mill")
  for button in ["Feed vat A", "Take back a measure"] { second.click(button) }
  if feeds_again { second.click("Feed vat A") }
  second.reload()
  skip(first)
  expect is_uncounted(first, deed) and text_of(first, "#stores b") == strength
  expect (first.stored(:local, "woad-mill-days") else "").contains(saved)
}

test "a tab that hasn't yet heard can't take back a measure that another has returned or used" {
  set_time_limit(120s)
  tab = after_one_bolt()
  tab.click("Feed vat A")
  fed = tab.stored(:local, "woad-mill-days")
  if each(true, false) { tab.click("Take back a measure") } else { dye_at(tab, 29) }
  newest = tab.stored(:local, "woad-mill-days")
  tab.store(:local, "woad-mill-days", fed)
  tab.store(:local, "woad-mill-days", newest, is_heard: false)
  tab.press_in("Take back a measure", "enter")
  expect text_of(tab, "#notice.fault") == "Refused: no measure can be taken back."
  expect tab.stored(:local, "woad-mill-days") == newest
}
