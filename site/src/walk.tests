// Walking back to the start or to a pin, on the page.
import test_tabs { BrowserTab, css, wait }
import ./player { open_quietly, places, play, report, tally, title }

with test_tabs

const way_in = "6 down, 1 up, 2 up, E right, 1 up, C right, 3 down, 3 down, F left, F left"

test "a walk takes the shortest sure way, at four steps a second" {
  tab = open_quietly("/")
  play(tab, "6 down, 2 up, E right, 1 up, 1 up, C right, E left, C left")
  tab.click("Start 6 steps away")
  expect report(tab) == "Bar E slides right." and tally(tab) == "9 steps · 0 knocks"
  wait(1100ms)
  expect tally(tab) == "13 steps · 0 knocks"
  wait(10s)
  expect report(tab) == "Back at the start." and tally(tab) == "14 steps · 0 knocks"

  tab.click("Start here")
  wait(1s)
  expect report(tab) == "Back at the start." and tally(tab) == "14 steps · 0 knocks"
}

test "a walk's steps are saved, undone singly and replayed like any others" {
  set_time_limit(120s)
  tab = open_quietly("/")
  expect tab.is_disabled("Pin this position")
  play(tab, "6 down, 1 up, 2 up, E right")
  for control in ["Top left: blank", "Pin this position"] { tab.click(control) }
  expect places(tab) == ["Start 4 steps away", "Pin I here"]
  expect tab.is_disabled("Pin this position")

  tab.click("Start 4 steps away")
  wait(2s)
  tab.reload()
  tab.click("Pin I 4 steps away")
  wait(2s)
  expect report(tab) == "Back at Pin I." and tally(tab) == "12 steps · 0 knocks"
  expect tab.is_visible("Top left: notch, suspected")
  tab.click("Step back")
  expect report(tab) == "Bar E slides left."

  play(tab, "E right, 1 up, C right, 3 down, 3 down, F left, F left")
  tab.click("Pull the drawer")
  wait(3s)
  expect tab.attribute("Replay", "max") == "21" and tab.count(css(".chalk, .places")) == 0
}

// It has taken the first of ten steps back to the start.
fn tab_on_a_long_walk() -> BrowserTab {
  tab = open_quietly("/")
  play(tab, way_in)
  tab.click("Start 10 steps away")
  expect report(tab) == "Bar F slides right."
  tab
}

test "a pull ends a walk where it is" {
  set_time_limit(120s)
  tab = tab_on_a_long_walk()
  tab.click("Pull the drawer")
  wait(10s)
  expect report(tab) == "The drawer is held fast. Bar F trembles."
  expect tally(tab) == "11 steps · 1 knock" and places(tab) == ["Start 9 steps away"]
}

test "a change of box ends a walk, and no bar of the other box moves" {
  set_time_limit(120s)
  tab = tab_on_a_long_walk()
  for control in ["Another box", "New apprentice box"] { tab.click(control) }
  wait(10s)
  expect title(tab) != "Apprentice box No. 1" and tally(tab) == "0 steps · 0 knocks"
  for control in ["Another box", css("dialog li:last-child button")] { tab.click(control) }
  wait(10s)
  expect title(tab) == "Apprentice box No. 1" and tally(tab) == "11 steps · 0 knocks"
}

// Pin I is two steps in, and Pin II is four. It has taken the first step from there to Pin I, or
// else to the start.
fn tab_on_a_short_walk(choice: Str = "Start 4 steps away") -> BrowserTab {
  tab = open_quietly("/")
  for pushes in ["6 down, 1 up", "2 up, E right"] {
    play(tab, pushes)
    tab.click("Pin this position")
  }

  tab.click(choice)
  expect tally(tab) == "5 steps · 0 knocks"
  tab
}

test "a push, Step back, a hint, another walk or Start over ends a walk, and acts as usual" {
  set_time_limit(120s)
  (controls, said, count) = each(
    ("Push bar 1 up", "Bar 1 slides up.", "6 steps · 0 knocks"),
    ("Push bar A right", "Bar A is as far right as it goes.", "5 steps · 0 knocks"),
    ("Step back", "Bar 2 slides down.", "6 steps · 0 knocks"),
    ("Hint", "Try pushing bar E right.", "5 steps · 0 knocks"),
    ("Pin II 1 step away", "Back at Pin II.", "6 steps · 0 knocks"),
    (
      "Another box,Start this box over,Start over",
      "Twelve bars cross under the lid, and lock the drawer.",
      "0 steps · 0 knocks",
    ),
  )

  tab = tab_on_a_short_walk()
  for control in controls.split(',') { tab.click(control) }
  wait(10s)
  expect report(tab) == said and tally(tab) == count
}

test "a reload ends a walk" {
  tab = tab_on_a_short_walk()
  tab.reload()
  wait(10s)
  expect tally(tab) == "5 steps · 0 knocks"
}

test "another tab's move ends a walk, and its own walk goes on" {
  set_time_limit(120s)
  other = open_quietly("/")
  tab = tab_on_a_short_walk()
  (control, count) = each(
    ("Push bar 1 up", "6 steps · 0 knocks"),
    ("Pull the drawer", "5 steps · 1 knock"),
    ("Start 3 steps away", "8 steps · 0 knocks"),
  )

  other.click(control)
  wait(10s)
  expect tally(tab) == count and tally(other) == count and not report(tab).starts_with("Back")
}

test "a move that the tab didn't hear of ends its walk too, and isn't saved over" {
  set_time_limit(120s)
  tab = tab_on_a_short_walk()
  saved = tab.stored(:unsent, "shelf") else panic("the steps were saved")
  tab.store(:unsent, "shelf", saved.replace(`],"guesses"`, `,"pull"],"guesses"`), is_heard: false)
  wait(10s)
  expect tally(tab) == "5 steps · 1 knock"
  tab.reload()
  expect tally(tab) == "5 steps · 1 knock"
}

// A browser has no lock on its storage, so any save from a tab that has been left could land on a
// move in the tab that's in use.
test "a tab that has been left saves nothing, whatever it was doing" {
  set_time_limit(120s)
  tab = open_quietly("/")
  play(tab, "6 down")
  tab.click("Pin this position")
  play(tab, way_in.cut(',').1 else panic("it has ten pushes"))
  tab.click(each("Start 10 steps away", "Pin I 9 steps away", "Step back", "Pull the drawer"))
  wait(each(0ms, 600ms))
  tab.hide()
  (saved, shown) = (tab.stored(:unsent, "shelf"), tally(tab))
  wait(10s)
  tab.show()
  wait(5s)
  expect tab.stored(:unsent, "shelf") == saved and tally(tab) == shown
}

test "nothing else ends a walk, in this tab or another" {
  set_time_limit(120s)
  (other, elsewhere) = (open_quietly("/"), open_quietly("/?box=apprentice-2"))
  tab = tab_on_a_short_walk()
  for control in ["Top left: blank", "Pin this position", "Pin III here", "Chalk the bars"] {
    tab.click(control)
  }

  for control in ["Another box", css("dialog li:first-child button")] { tab.click(control) }
  for control in ["Top right: blank", "Remove Pin I", "Hint"] { other.click(control) }
  elsewhere.click("Pull the drawer")
  expect tally(tab) == "5 steps · 0 knocks"
  wait(10s)
  expect report(tab) == "Back at the start." and tally(other) == "8 steps · 0 knocks"
  expect places(tab) == ["Start here", "Pin II 4 steps away", "Pin III 3 steps away"]
}

test "a walk to a pin that's removed on the way still gets there, and doesn't name it" {
  tab = tab_on_a_short_walk(choice: "Pin I 2 steps away")
  for control in ["Remove Pin I", "Pin this position"] { tab.click(control) }
  wait(10s)
  expect report(tab) == "Bar 2 slides down."
  expect places(tab) == ["Start 2 steps away", "Pin I 1 step away", "Pin II 2 steps away"]
}

test "a walk goes on if nothing can be saved" {
  tab = tab_on_a_short_walk()
  tab.set_storage_full(true)
  wait(10s)
  expect report(tab) == "Back at the start." and tally(tab) == "8 steps · 0 knocks"
}

test "a walk clears a notice, as a push does, and choosing the place that's here doesn't" {
  tab = open_quietly("/")
  play(tab, "6 down")
  tab.click("Pin this position")
  tab.visit("/?box=oak")
  tab.click("Pin I here")
  expect tab.count(css(".notice")) == 1
  tab.click("Start 1 step away")
  expect tab.count(css(".notice")) == 0
}
