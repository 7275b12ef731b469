// The page's address, which names its box.
import test_tabs { css, wait }
import ./maker
import ./player { begun_tab, in_workshop, is_as_begun, open_quietly, title }

with test_tabs

test "a link names a box, and a damaged one gives the first" {
  expect title(open_quietly("/?box=master-")) == "Apprentice box No. 1"
  expect title(open_quietly("/?box=journeyman-12")) == "Journeyman box No. 12"
}

test "a linked box is saved only once the player acts, and isn't lost by leaving it" {
  set_time_limit(120s)
  tab = begun_tab()
  before = tab.stored(:unsent, "shelf")
  tab.visit("/?box=journeyman-12")
  wait(1m)
  expect before is not none and tab.stored(:unsent, "shelf") == before

  in_workshop(tab, css("dialog li:last-child button"))
  expect is_as_begun(tab)
  tab.click("Another box")
  expect tab.texts(css("dialog li span")) == ["Apprentice box No. 1", "Journeyman box No. 12"]
}

// The boxes in maker.tests are made by native code, and the page makes its own in JavaScript.
test "a link gives the very box that its design names" {
  set_time_limit(120s)
  design = maker.Design { grade: each(maker.Grade.all), number: maker.last_number }
  puzzle = maker.build(design)
  tab = open_quietly("/?box={design.code()}")
  expect player.drawn_stops(tab) == puzzle.start().map(stop => "{stop}").join("")
  for move in puzzle.opening() { player.push(tab, move) }
  tab.click("Pull the drawer")
  expect tab.texts(css("dd")) == ["{design.grade.steps}", "{design.grade.steps}", "0", "0"]
}
