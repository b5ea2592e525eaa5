// What's saved of a threading and a speed, through a reload and beside another tab's saves.
import json
import random
import test_tabs { BrowserTab }
import ./player {
  after_one_bolt, drag, dye_at, has_rollers_at, milk_day, open_mill, point, press_at, stores,
  text_of, threaded_mill,
}
import ./rules/day { Days }
import ./rules/editor { Editor }
import ./rules/geometry { Point }
import ./rules/ledger { Ledger, Plan }
import ./rules/orders { Order }
import ./rules/samples { chalk_marks, leaning_back, tied_plan }

with test_tabs

test "each order keeps its own threading and speed, through a reload" {
  tab = threaded_mill()
  tab.type("Winding speed", "33")
  tab.click("Azure")
  press_at(tab, [Point(200, 250)])
  tab.reload()
  expect text_of(tab, "#spares") == "8 rollers left" and tab.value("Winding speed") == "20"
  tab.click("Milk blue")
  expect tab.value("Winding speed") == "33" and tab.is_enabled("Run the mill")
}

test "a damaged save doesn't stop the game" {
  tab = open_mill()
  tab.store(:local, "woad-mill", `{"accounts":{"milk":{"draft":{"speed":0}}}}`)
  tab.reload()
  expect tab.value("Winding speed") == "20"
}

test "pressing Escape in a tab that was left open doesn't erase another tab's threading" {
  set_time_limit(120s)
  left_open = open_mill()
  working = threaded_mill()
  left_open.press("escape")
  working.reload()
  expect text_of(working, "#spares") == "1 roller left"
}

// Makes one gesture on the page, and the same one on a model of its editor.
fn gesture(tab: BrowserTab, edit model: Editor, kind: Int, from: Point, to: Point) {
  match kind {
    0 | 1 => {
      drag(tab, from, to)
      model.press(from, 20.0)
      model.drag_to(to)
      model.release()
    }
    2 => {
      point(tab, from.x, from.y)
      tab.pointer_down()
      point(tab, to.x, to.y)
      tab.press("escape")
      tab.pointer_up()
      model.cancel()
    }
    3 => {
      tab.press("n")
      model.select_neighbor(1)
    }
    4 => {
      tab.press("backspace")
      model.remove_selected()
    }
    5 => {
      tab.press("t")
      model.tie_or_untie()
    }
    6 => {
      tab.press("ctrl+z")
      model.undo()
    }
    7 => {
      tab.press("ctrl+shift+z")
      model.redo()
    }
    else => {
      for key in ["r", "r", "escape"] { tab.press(key) }
      model.cancel()
    }
  }
}

fn saved_as(draft: Plan) -> Text {
  var ledger = Ledger {}
  ledger.open(:milk).draft = draft
  json.encode(ledger)
}

test "whatever a player does, a tab saves what it changed, and keeps the rest of another's work" {
  set_time_limit(120s)
  tab = open_mill()
  theirs = Plan { rollers: [Point(333, 111)], is_tied: true, speed: 57 }
  places = [Point(200, 100), Point(400, 60), Point(500, 200), Point(300, 200)]
  var rng = random.new(1), model = Editor(Order.milk.house().unthreaded(), 4)
  for step in 0..80 {
    tab.store(:local, "woad-mill", saved_as(theirs))
    before = copy model.threading
    var expected = copy theirs
    if step % 8 == 7 {
      expected.speed = 30 + step / 8
      tab.type("Winding speed", "{expected.speed}")
    } else {
      gesture(tab, edit model, rng.below(9), places[rng.below(4)], places[rng.below(4)])
    }

    if model.threading != before {
      expected.rollers = model.threading.rollers
      expected.is_tied = model.threading.is_tied
    }

    expect tab.stored(:local, "woad-mill") == saved_as(expected)
  }
}

fn saved_plan(tab: BrowserTab, is_day: Bool) -> Plan {
  if is_day {
    json.decode<Days>(tab.stored(:local, "woad-mill-days") else "").rooms[0].draft
  } else {
    json.decode<Ledger>(tab.stored(:local, "woad-mill") else "").account(:milk).draft
  }
}

fn save_from_another_tab(tab: BrowserTab, is_day: Bool, theirs: Plan, is_heard: Bool) {
  if is_day {
    var days = json.decode<Days>(tab.stored(:local, "woad-mill-days") else "")
    days.rooms[0].change_draft(draft => draft = theirs)
    tab.store(:local, "woad-mill-days", json.encode(days), is_heard: is_heard)
  } else {
    var ledger = json.decode<Ledger>(tab.stored(:local, "woad-mill") else "")
    ledger.open(:milk).draft = theirs
    tab.store(:local, "woad-mill", json.encode(ledger), is_heard: is_heard)
  }
}

test "the threading and the speed that are saved are the last that any tab asked for" {
  set_time_limit(5m)
  is_day = each(false, true)
  tab = milk_day()
  if is_day { dye_at(tab, 29) } else { tab.click("The order") }
  drag(tab, Point(450, 80), Point(500, 150))
  dye_at(tab, 41)
  bolts = [(29, Point(450, 80)), (41, Point(500, 150))].map(((speed, last)) => {
    tied_plan(chalk_marks[..2] + [last], speed)
  })

  // Either part of what's asked for may be what this tab shows already, or what's saved already.
  theirs = bolts + [Plan { speed: 57 }]
  var rng = random.new(1), shown = copy bolts[1], asked = copy bolts[1]
  for _ in 0..50 {
    if rng.below(3) > 0 {
      asked = copy theirs[rng.below(3)]
      save_from_another_tab(tab, is_day, asked, rng.below(2) == 0)
    }

    bolt = rng.below(2)
    match rng.below(5) {
      0 => {
        chosen = if shown.speed == 29 { 41 } else { 29 }
        tab.type("Winding speed", "{chosen}")
        (shown.speed, asked.speed) = (chosen, chosen)
      }
      1 => {
        tab.press("t")
        shown.is_tied = not shown.is_tied
        asked = Plan { ..shown, speed: asked.speed }
      }
      else => {
        tab.press_in("Thread again as for bolt {bolt + 1}", "enter")
        (shown, asked) = (copy bolts[bolt], copy bolts[bolt])
      }
    }

    expect saved_plan(tab, is_day) == asked
  }
}

fn is_tied_on_round(tab: BrowserTab, places: [Point]) -> Bool {
  has_rollers_at(tab, places)
    and text_of(tab, "#spares").starts_with("{4 - places.size} roller")
    and tab.is_visible("Untie")
}

test "Thread again is saved after another tab has rethreaded, and a change of speed keeps theirs" {
  set_time_limit(5m)
  first = threaded_mill()
  dye_at(first, 29)
  second = open_mill()
  second.click("Unthread all")
  press_at(second, leaning_back)
  second.click("Tie on")
  second.type("Winding speed", "40")
  if each(true, false) {
    first.click("Thread again as for bolt 1")
    first.reload()
    expect is_tied_on_round(first, chalk_marks) and first.value("Winding speed") == "29"
  } else {
    first.type("Winding speed", "35")
    first.reload()
    expect is_tied_on_round(first, leaning_back) and first.value("Winding speed") == "35"
  }
}

test "Thread again is saved in a day that another tab has unthreaded, and costs nothing" {
  set_time_limit(5m)
  first = after_one_bolt()
  open_mill().click("Unthread all")
  first.click("Thread again as for bolt 1")
  first.reload()
  expect is_tied_on_round(first, chalk_marks) and first.value("Winding speed") == "29"
  expect stores(first) == "Cloth for 5 bolts · 2 measures of woad | 24.6"
}
