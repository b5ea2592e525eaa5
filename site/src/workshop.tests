import test_tabs
import ./player { open_mill, text_of, threaded_mill }

with test_tabs

test "pressing Escape in a tab that was left open doesn't erase another tab's threading" {
  set_time_limit(120s)
  left_open = open_mill()
  working = threaded_mill()
  left_open.press("escape")
  working.reload()
  expect text_of(working, "#spares") == "1 roller left"
}
