// Tabs that share the shelf. walk.tests and places.tests have the cases for walks and pins.
import test_tabs { BrowserTab, css, open_tab }
import ./player { begun_tab, drawer_chalk, miss_a_save, open_quietly, places, play, report, tally }

with test_tabs

test "two tabs share one box, and leave each other's boxes alone" {
  (first, second) = (open_quietly("/"), open_quietly("/"))
  other = open_quietly("/?box=apprentice-2")
  first.click("Push bar 6 down")
  other.click("Pull the drawer")
  second.click("Push bar 1 up")
  expect tally(first) == "2 steps · 0 knocks" and tally(second) == tally(first)
  other.reload()
  expect tally(other) == "0 steps · 1 knock"
}

test "Start over in one tab clears the other's tally, pins and chalk, and they go on together" {
  set_time_limit(120s)
  first = open_quietly("/")
  play(first, "6 down, 1 up")
  for control in ["Pin this position", "Pull the drawer"] { first.click(control) }
  expect places(first).size == 2 and drawer_chalk(first) == "F stopped"

  second = open_quietly("/")
  expect tally(second) == "2 steps · 1 knock"
  for control in ["Another box", "Start this box over", "Start over"] { second.click(control) }
  expect tally(first) == "0 steps · 0 knocks"
  expect places(first) == ["Start here"] and drawer_chalk(first) == ""

  play(first, "1 up")
  expect tally(first) == "1 step · 0 knocks" and tally(second) == "1 step · 0 knocks"
}

// It still shows its one step, though a second has been saved since.
fn tab_that_missed_a_step(is_in_workshop: Bool = false) -> BrowserTab {
  tab = open_quietly("/")
  tab.click("Push bar 6 down")
  miss_a_save(tab, ["Push bar 1 up"], is_in_workshop: is_in_workshop)
  expect tally(tab) == "1 step · 0 knocks"
  tab
}

test "a tab that missed a save goes on from it, and doesn't write over it" {
  tab = tab_that_missed_a_step()
  (control, steps, latest) = each(
    ("Push bar 2 up", 3, "Bar 2 slides up."),
    ("Step back", 3, "Bar 1 slides down."),
    ("Hint", 2, "Bar 1 slides up."),
    ("Top left: blank", 2, "Bar 1 slides up."),
  )

  tab.click(control)
  expect tally(tab) == "{steps} steps · 0 knocks"
  tab.reload()
  expect tally(tab) == "{steps} steps · 0 knocks" and report(tab) == latest
}

test "a tab that missed a save takes down the latest work, and can start it over" {
  set_time_limit(120s)
  (is_in_workshop, is_starting_over) = (each(false, true), each(false, true))
  tab = tab_that_missed_a_step(is_in_workshop: is_in_workshop)
  if not is_in_workshop { tab.click("Another box") }
  tab.click(if is_starting_over { "Start this box over" } else { css("dialog li button") })
  if is_starting_over { tab.click("Start over") }
  expected = if is_starting_over { "0 steps · 0 knocks" } else { "2 steps · 0 knocks" }
  expect tally(tab) == expected
  tab.reload()
  expect tally(tab) == expected
}

// A page that's busy loading has a copy of the storage from when it began, and whatever it writes
// lands later. Another browser stands in for that copy here.
test "a link that opens in the background doesn't undo a step that's made meanwhile" {
  tab = begun_tab()
  before = tab.stored(:unsent, "shelf")
  loading = open_tab("/", browser: "loading")
  loading.store(:unsent, "shelf", before)

  tab.click("Push bar 1 up")
  loading.visit("/?box=apprentice-2")
  after = loading.stored(:unsent, "shelf")
  if after != before { tab.store(:unsent, "shelf", after) }
  expect tally(tab) == "2 steps · 1 knock"
}
