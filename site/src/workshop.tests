import json
import random
import test_tabs { BrowserTab }
import ./player { drag, dye_at, milk_day, open_mill, point, text_of, threaded_mill }
import ./rules/day { Days }
import ./rules/geometry { Point }
import ./rules/samples { chalk_marks, tied_plan }

with test_tabs

test "pressing Escape in a tab that was left open doesn't erase another tab's threading" {
  set_time_limit(120s)
  left_open = open_mill()
  working = threaded_mill()
  left_open.press("escape")
  working.reload()
  expect text_of(working, "#spares") == "1 roller left"
}

// Makes one gesture on the page, and the same one on a model of its editor.
fn gesture(tab: BrowserTab, edit model: Editor, kind: Int, from: Point, to: Point) {
  match kind {
    0 | 1 => {
      drag(tab, from, to)
      model.press(from, 20.0)
      model.drag_to(to)
      model.release()
    }
    2 => {
      point(tab, from.x, from.y)
      tab.pointer_down()
      point(tab, to.x, to.y)
      tab.press("escape")
      tab.pointer_up()
      model.cancel()
    }
    3 => {
      tab.press("n")
      model.select_neighbor(1)
    }
    4 => {
      tab.press("backspace")
      model.remove_selected()
    }
    5 => {
      tab.press("t")
      model.tie_or_untie()
    }
    6 => {
      tab.press("ctrl+z")
      model.undo()
    }
    7 => {
      tab.press("ctrl+shift+z")
      model.redo()
    }
    else => {
      for key in ["r", "r", "escape"] { tab.press(key) }
      model.cancel()
    }
  }
}

fn saved_as(draft: Plan) -> Text {
  var ledger = Ledger {}
  ledger.open(:milk).draft = draft
  json.encode(ledger)
}

test "whatever a player does, a tab saves what it changed, and keeps the rest of another's work" {
  set_time_limit(120s)
  tab = open_mill()
  theirs = Plan { rollers: [Point(333, 111)], is_tied: true, speed: 57 }
  places = [Point(200, 100), Point(400, 60), Point(500, 200), Point(300, 200)]
  var rng = random.new(1), model = Editor(Order.milk.house().unthreaded(), 4)
  for step in 0..80 {
    tab.store(:local, "woad-mill", saved_as(theirs))
    before = copy model.threading
    var expected = copy theirs
    if step % 8 == 7 {
      expected.speed = 30 + step / 8
      tab.type("Winding speed", "{expected.speed}")
    } else {
      gesture(tab, edit model, rng.below(9), places[rng.below(4)], places[rng.below(4)])
    }

    if model.threading != before {
      expected.rollers = model.threading.rollers
      expected.is_tied = model.threading.is_tied
    }

    expect tab.stored(:local, "woad-mill") == saved_as(expected)
  }
}

fn saved_plan(tab: BrowserTab, is_day: Bool) -> Plan {
  if is_day {
    json.decode<Days>(tab.stored(:local, "woad-mill-days") else "").rooms[0].draft
  } else {
    json.decode<Ledger>(tab.stored(:local, "woad-mill") else "").account(:milk).draft
  }
}

fn save_from_another_tab(tab: BrowserTab, is_day: Bool, theirs: Plan, is_heard: Bool) {
  if is_day {
    var days = json.decode<Days>(tab.stored(:local, "woad-mill-days") else "")
    days.rooms[0].change_draft(draft => draft = theirs)
    tab.store(:local, "woad-mill-days", json.encode(days), is_heard: is_heard)
  } else {
    var ledger = json.decode<Ledger>(tab.stored(:local, "woad-mill") else "")
    ledger.open(:milk).draft = theirs
    tab.store(:local, "woad-mill", json.encode(ledger), is_heard: is_heard)
  }
}

test "the threading and the speed that are saved are the last that any tab asked for" {
  set_time_limit(5m)
  is_day = each(false, true)
  tab = milk_day()
  if is_day { dye_at(tab, 29) } else { tab.click("The order") }
  drag(tab, Point(450, 80), Point(500, 150))
  dye_at(tab, 41)
  bolts = [(29, Point(450, 80)), (41, Point(500, 150))].map(((speed, last)) => {
    tied_plan(chalk_marks[..2] + [last], speed)
  })

  // Either part of what's asked for may be what this tab shows already, or what's saved already.
  theirs = bolts + [Plan { speed: 57 }]
  var rng = random.new(1), shown = copy bolts[1], asked = copy bolts[1]
  for _ in 0..50 {
    if rng.below(3) > 0 {
      asked = copy theirs[rng.below(3)]
      save_from_another_tab(tab, is_day, asked, rng.below(2) == 0)
    }

    bolt = rng.below(2)
    match rng.below(5) {
      0 => {
        chosen = if shown.speed == 29 { 41 } else { 29 }
        tab.type("Winding speed", "{chosen}")
        (shown.speed, asked.speed) = (chosen, chosen)
      }
      1 => {
        tab.press("t")
        shown.is_tied = not shown.is_tied
        asked = Plan { ..shown, speed: asked.speed }
      }
      else => {
        tab.press_in("Thread again as for bolt {bolt + 1}", "enter")
        (shown, asked) = (copy bolts[bolt], copy bolts[bolt])
      }
    }

    expect saved_plan(tab, is_day) == asked
  }
}
