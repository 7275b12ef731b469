import test_tabs { BrowserTab, wait }
import ./player { body, drawn_stops, middle_of, open_quietly, report, touch_tab }

with test_tabs

fn drag_down(tab: BrowserTab, control: Str, distances: [F64]) {
  (x, y) = middle_of(tab, control)
  tab.point_at(body(), x, y)
  tab.pointer_down()
  for distance in distances { tab.point_at(body(), x, y + distance) }
  tab.pointer_up()
  wait(1s)
}

test "a long drag moves a bar until a tooth stops it" {
  set_time_limit(120s)
  tab = open_quietly("/")
  tab.click("Push bar 6 down")
  drag_down(tab, "Push bar 6 up", [-90.0])
  expect drawn_stops(tab) == "221012210221"
  expect report(tab) == "Bar 6 won't go up. Bar E trembles."

  drag_down(tab, "Push bar 1 up", [-90.0])
  expect drawn_stops(tab) == "221012010221"
}

test "a short, shaky drag is one step, and letting go isn't another" {
  set_time_limit(120s)
  tab = open_quietly("/")
  drag_down(tab, "Push bar 1 up", [-15.0, -12.0, -16.0, -11.0])
  expect drawn_stops(tab) == "221012110221"
  tab.click("Push bar 1 up")
  expect drawn_stops(tab) == "221012010221"
}

test "a drag there and back leaves the bar where it was" {
  set_time_limit(120s)
  tab = open_quietly("/")
  drag_down(tab, "Push bar 1 up", [-44.0, 0.0])
  expect drawn_stops(tab) == "221012210221" and report(tab) == "Bar 1 slides down."
}

test "an interrupted touch lets go of the bar" {
  set_time_limit(120s)
  tab = touch_tab()
  (x, y) = middle_of(tab, "Push bar 1 up")
  tab.finger_down(body(), x, y)
  tab.finger_move(body(), x, y - 22.0)
  tab.cancel_touch()
  tab.point_at(body(), x, y)
  expect drawn_stops(tab) == "221012110221"
  tab.tap("Push bar 1 up")
  expect drawn_stops(tab) == "221012010221"
}

test "the arrow keys move a bar along its own length only" {
  set_time_limit(120s)
  tab = open_quietly("/")
  for key in ["up", "left", "up", "right"] { tab.press_in("Push bar 1 down", key) }
  expect drawn_stops(tab) == "221012010221"
  tab.press("enter")
  expect drawn_stops(tab) == "221012110221"
}

test "a pull that's too short for a step doesn't push the bar the other way" {
  set_time_limit(120s)
  tab = open_quietly("/")
  tab.click("Push bar 1 up")
  drag_down(tab, "Push bar 1 up", [13.0])
  expect drawn_stops(tab) == "221012110221"
}

// The mark is rubbed out at the bar's last stop, while the finger is still down.
test "a drag that begins on a chalk mark can go there and back" {
  set_time_limit(120s)
  tab = touch_tab()
  (x, y) = middle_of(tab, test_tabs.css("#bar-6-back .chalk"))
  tab.finger_down(body(), x, y)
  for distance in [-22.0, -44.0, -70.0] { tab.finger_move(body(), x, y + distance) }
  expect drawn_stops(tab) == "221012010221"
  for distance in [-22.0, 0.0] { tab.finger_move(body(), x + 60.0, y + distance) }
  tab.finger_up()
  expect drawn_stops(tab) == "221012210221"
}
