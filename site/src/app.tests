import test_tabs { css, open_tab, wait }
import ./player { drawn_stops, first_puzzle, open_quietly, push, report }

with test_tabs

test "the example in README.md runs as shown" {
  set_time_limit(120s)
  tab = open_tab("/")
  for (keys, answer) in [
    ("p", "The drawer is held fast. Bar F trembles."),
    ("f left", "Bar F won't go left. Bar 3 trembles."),
    ("3 down", "Bar 3 won't go down. Bar E trembles."),
    ("e right", "Bar E won't go right. Bar 6 trembles."),
    ("6 down", "Bar 6 slides down."),
    ("1 up 2 up e right", "Bar E slides right."),
    ("1 up c right 3 down down", "Bar 3 slides down."),
    ("f left left", "Bar F slides left."),
    ("p", "The drawer slides open."),
  ] {
    for key in keys.words() { tab.press(key) }
    expect report(tab) == answer
  }

  expect tab.is_visible("Inside is a carved wren, and a note.")
  expect tab.texts(css("dd")) == ["10", "10", "4", "0"]
}

test "the maker's way frees the drawer, and no part of it does" {
  set_time_limit(120s)
  tab = open_tab("/")
  for move in first_puzzle().opening() {
    tab.click("Pull the drawer")
    expect tab.count(css(".drawer.open")) == 0
    push(tab, move)
  }

  tab.click("Pull the drawer")
  expect report(tab) == "The drawer slides open."
  expect tab.count(css(".drawer.open")) == 1
}

// In the first box F holds the drawer, 3 holds F, E holds 3, and 6 holds E.
test "a stuck bar stays put, and just its blocker trembles, for a moment" {
  set_time_limit(120s)
  tab = open_tab("/")
  for (control, blocker, words) in [
    ("Pull the drawer", "F", "The drawer is held fast. Bar F trembles."),
    ("Push bar F left", "3", "Bar F won't go left. Bar 3 trembles."),
    ("Push bar 3 down", "E", "Bar 3 won't go down. Bar E trembles."),
  ] {
    tab.click(control)
    expect report(tab) == words
    expect tab.attribute(css(".trembling"), "data-name") == blocker
    expect drawn_stops(tab) == "221012210221"
  }

  wait(1s)
  expect tab.count(css(".trembling")) == 0
  expect tab.attribute(css(".blocker"), "data-name") == "E"
}

test "a free bar slides one step, stops at its end, and slides back" {
  set_time_limit(120s)
  tab = open_tab("/")
  tab.click("Push bar 6 down")
  expect report(tab) == "Bar 6 slides down." and drawn_stops(tab) == "221012210222"
  tab.click("Push bar 6 down")
  expect report(tab) == "Bar 6 is as far down as it goes." and tab.count(css(".trembling")) == 0
  tab.click("Push bar 6 up")
  expect drawn_stops(tab) == "221012210221"
}

test "the page fits a small phone, before and after the drawer opens" {
  set_time_limit(120s)
  tab = open_quietly("/")
  tab.resize(340, 700)
  expect not tab.overflows_horizontally(css("html"))
  player.open_the_box(tab)
  wait(3s)
  expect not tab.overflows_horizontally(css("html"))
}

test "the lid shows the blocker's whole length, and rings the crossing" {
  tab = open_quietly("/")
  tab.click("Push bar 3 down")
  expect tab.attribute(css(".shiver > g"), "transform")?.trim() == "translate(0 111)"
  expect tab.count(css(".knock[cx='-37'][cy='95']")) == 1
}

test "no run of clicks and reloads breaks the page" {
  set_time_limit(120s)
  tab = open_quietly("/")
  if each(false, true) { player.open_the_box(tab) }
  tab.run_random_steps(60)
  expect tab.count(css(".box .bar-end")) == 24
}
