import test_tabs { BrowserTab, open_blank_tab, wait }
import ./player { drawn_stops, open_quietly, report }

with test_tabs

// The middle of a control, measured in the page, since the control itself is about to move.
fn middle_of(tab: BrowserTab, control: Str) -> (F64, F64) {
  place = tab.bounding_box(control)
  (place.x + place.width / 2.0, place.y + place.height / 2.0)
}

fn body() -> Text { test_tabs.css("body") }

fn touch_tab() -> BrowserTab {
  tab = open_blank_tab()
  tab.add_touch_screen()
  tab.visit("/")
  tab.tap("Sound")
  tab
}

fn drag_down(tab: BrowserTab, control: Str, distances: [F64]) {
  (x, y) = middle_of(tab, control)
  tab.point_at(body(), x, y)
  tab.pointer_down()
  for distance in distances { tab.point_at(body(), x, y + distance) }
  tab.pointer_up()
  wait(1s)
}

test "a long drag moves a bar until a tooth stops it" {
  set_time_limit(120s)
  tab = open_quietly("/")
  tab.click("Push bar 6 down")
  drag_down(tab, "Push bar 6 up", [-90.0])
  expect drawn_stops(tab) == "221012210221"
  expect report(tab) == "Bar 6 won't go up. Bar E trembles."

  drag_down(tab, "Push bar 1 up", [-90.0])
  expect drawn_stops(tab) == "221012010221"
}

test "a short, shaky drag is one step, and letting go isn't another" {
  set_time_limit(120s)
  tab = open_quietly("/")
  drag_down(tab, "Push bar 1 up", [-15.0, -12.0, -16.0, -11.0])
  expect drawn_stops(tab) == "221012110221"
  tab.click("Push bar 1 up")
  expect drawn_stops(tab) == "221012010221"
}

test "a drag there and back leaves the bar where it was" {
  set_time_limit(120s)
  tab = open_quietly("/")
  drag_down(tab, "Push bar 1 up", [-44.0, 0.0])
  expect drawn_stops(tab) == "221012210221" and report(tab) == "Bar 1 slides down."
}

test "an interrupted touch lets go of the bar" {
  set_time_limit(120s)
  tab = touch_tab()
  (x, y) = middle_of(tab, "Push bar 1 up")
  tab.finger_down(body(), x, y)
  tab.finger_move(body(), x, y - 22.0)
  tab.cancel_touch()
  tab.point_at(body(), x, y)
  expect drawn_stops(tab) == "221012110221"
  tab.tap("Push bar 1 up")
  expect drawn_stops(tab) == "221012010221"
}

test "the drawer can be tugged with a finger" {
  set_time_limit(120s)
  tab = touch_tab()
  (x, y) = middle_of(tab, "Pull the drawer")
  tab.finger_down(body(), x, y)
  tab.finger_move(body(), x, y + 40.0)
  tab.finger_up()
  expect report(tab) == "The drawer is held fast. Bar F trembles."
}

test "a finger on the drawer's chalk pulls it, though the chalk goes as the drawer opens" {
  set_time_limit(120s)
  tab = touch_tab()
  tab.tap("Pull the drawer")
  for move in player.first_puzzle().opening() { player.push(tab, move) }
  tab.tap(test_tabs.css(".front .chalk"))
  expect report(tab) == "The drawer slides open."
}

test "the arrow keys move a bar along its own length only" {
  set_time_limit(120s)
  tab = open_quietly("/")
  for key in ["up", "left", "up", "right"] { tab.press_in("Push bar 1 down", key) }
  expect drawn_stops(tab) == "221012010221"
  tab.press("enter")
  expect drawn_stops(tab) == "221012110221"
}

// Bar 4 of the first box starts as far down as it goes.
test "a press on the drawer pulls it, even just below a bar" {
  set_time_limit(120s)
  tab = open_quietly("/")
  tab.point_at(test_tabs.css(".box"), 20.0, 378.0)
  tab.pointer_down()
  tab.pointer_up()
  expect report(tab) == "The drawer is held fast. Bar F trembles."
}

test "a pull that's too short for a step doesn't push the bar the other way" {
  set_time_limit(120s)
  tab = open_quietly("/")
  tab.click("Push bar 1 up")
  drag_down(tab, "Push bar 1 up", [13.0])
  expect drawn_stops(tab) == "221012110221"
}

// The mark is rubbed out at the bar's last stop, while the finger is still down.
test "a drag that begins on a chalk mark can go there and back" {
  set_time_limit(120s)
  tab = touch_tab()
  (x, y) = middle_of(tab, test_tabs.css("#bar-6-back .chalk"))
  tab.finger_down(body(), x, y)
  for distance in [-22.0, -44.0, -70.0] { tab.finger_move(body(), x, y + distance) }
  expect drawn_stops(tab) == "221012010221"
  for distance in [-22.0, 0.0] { tab.finger_move(body(), x + 60.0, y + distance) }
  tab.finger_up()
  expect drawn_stops(tab) == "221012210221"
}
