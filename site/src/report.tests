import test_tabs { css }
import ./player { drawn_stops, open_quietly }

with test_tabs

test "Step back undoes each step in turn, and the tally counts them all" {
  set_time_limit(120s)
  tab = open_quietly("/")
  tab.click("Push bar F left")
  expect tab.is_disabled("Step back")
  for control in ["Push bar 6 down", "Push bar 1 up", "Step back"] { tab.click(control) }
  expect drawn_stops(tab) == "221012210222"
  tab.click("Step back")
  expect drawn_stops(tab) == "221012210221" and tab.is_disabled("Step back")
  expect tab.texts(css(".tally")) == ["4 steps · 1 knock"]
}

test "hints lead to the drawer, even after a wrong turn" {
  set_time_limit(120s)
  tab = open_quietly("/")
  for control in ["Push bar 1 up", "Push bar 1 down"] { tab.click(control) }
  for left in reverse 1..=10 {
    tab.click("Hint")
    expect tab.has_text(css(".advice"), "The drawer is {left} step")
    expect player.report(tab) == tab.name_of(css(".hinted")).replace("Push", "Try pushing") + "."
    tab.click(css(".hinted"))
    expect tab.count(css(".hinted")) == 0
  }

  tab.click("Hint")
  expect player.report(tab) == "Try the drawer."
}
