import test_tabs { css, wait }
import ./player {
  begun_tab, in_workshop, is_as_begun, open_quietly, open_the_box, report, tally, title,
}

with test_tabs

test "a box waits on the shelf as it was left, through a reload too" {
  set_time_limit(120s)
  tab = begun_tab()
  tab.reload()
  expect is_as_begun(tab)

  in_workshop(tab, "New journeyman box")
  made = title(tab)
  expect made.starts_with("Journeyman") and tally(tab) == "0 steps · 0 knocks"
  expect tab.count(css(".plan .pencil, .plan .ink")) == 0
  tab.visit("/")
  expect title(tab) == made

  tab.click("Another box")
  expect tab.texts(css("dialog li small")) == ["untouched", "begun"]
  tab.click(css("dialog li:last-child button"))
  expect is_as_begun(tab) and tab.address() == "/?box=apprentice-1"
}

test "starting over asks first" {
  set_time_limit(120s)
  tab = begun_tab()
  in_workshop(tab, "Start this box over")
  tab.click("Cancel")
  tab.click("Close")
  expect is_as_begun(tab)

  in_workshop(tab, "Start this box over")
  tab.click("Start over")
  tab.reload()
  expect tally(tab) == "0 steps · 0 knocks" and tab.count(css(".plan .pencil")) == 0
}

test "a new box that's made during the ending keeps its secrets" {
  set_time_limit(120s)
  tab = open_quietly("/")
  open_the_box(tab)
  wait(each(1s, 3s, 6s))
  in_workshop(tab, "New apprentice box")
  wait(10s)
  expect tab.count(css(".mechanism")) == 0
  expect report(tab) == "Twelve bars cross under the lid, and lock the drawer."
}

test "an opened box keeps its figures through a reload" {
  tab = begun_tab()
  for control in ["Hint", "Step back"] { tab.click(control) }
  open_the_box(tab)
  tab.reload()
  expect tab.texts(css("dd")) == ["12", "10", "1", "1", "1 of 1"]
  tab.click("Another box")
  expect tab.texts(css("dialog li small")) == ["opened"]
}

test "the workshop gives its rule for making room, and names no box while there is some" {
  tab = open_quietly("/")
  tab.click("Another box")
  rule = "the oldest untouched box, or else the oldest opened one, or else the oldest of all."
  expect tab.has_text(css("dialog"), rule) and tab.count(css("dialog .dropped")) == 0
}
