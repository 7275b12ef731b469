import test_tabs { css }
import ./player { drawn_stops, open_quietly }

with test_tabs

test "Step back undoes each step in turn, and the tally counts them all" {
  set_time_limit(120s)
  tab = open_quietly("/")
  tab.click("Push bar F left")
  expect tab.is_disabled("Step back")
  for control in ["Push bar 6 down", "Push bar 1 up", "Step back"] { tab.click(control) }
  expect drawn_stops(tab) == "221012210222"
  tab.click("Step back")
  expect drawn_stops(tab) == "221012210221" and tab.is_disabled("Step back")
  expect tab.texts(css(".tally")) == ["4 steps · 1 knock"]
}

test "hints lead to the drawer, even after a wrong turn" {
  set_time_limit(120s)
  tab = open_quietly("/")
  for control in ["Push bar 1 up", "Push bar 1 down"] { tab.click(control) }
  for left in reverse 1..=10 {
    tab.click("Hint")
    expect tab.has_text(css(".advice"), "The drawer is {left} step")
    expect player.report(tab) == tab.name_of(css(".hinted")).replace("Push", "Try pushing") + "."
    tab.click(css(".hinted"))
    expect tab.count(css(".hinted")) == 0
  }

  tab.click("Hint")
  expect player.report(tab) == "Try the drawer."
}

// In the first box, bars A, B, D, 4 and 5 never move. Bar 3 does, but not yet.
test "the advice after a knock says whether the trembler can ever move" {
  tab = open_quietly("/")
  closed = "never moves in this box, so that way is closed for good."
  for (push, advice) in [
    ("A left", "A tooth meets wood at A5. Bar 5 {closed}"),
    ("5 up", "A tooth meets wood at D5. Bar D {closed}"),
    ("B left", "A tooth meets wood at B6. Moving bar 6 may line up a notch."),
    ("F left", "A tooth meets wood at F3. Moving bar 3 may line up a notch."),
  ] {
    tab.click("Push bar {push}")
    expect tab.texts(css(".advice")) == [advice]
  }
}
