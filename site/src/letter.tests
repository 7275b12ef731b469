import test_tabs { BrowserTab, css }
import ./player { open_quietly, open_the_box }

with test_tabs

const unscored = "Guesses where there's no tooth aren't scored or crossed out."

// This pencils wood at A1's top left, and a notch at its top right.
fn guess_where_there_is_no_tooth(tab: BrowserTab) {
  tab.type("Crossing", "A1")
  for square in ["Top left: blank", "Top left: notch, suspected", "Top right: blank"] {
    tab.click(square)
  }
}

test "the letter adds up the attempt, and the sheet crosses out wrong guesses only then" {
  tab = open_quietly("/")
  for control in [
    "Hint", "Hint", "Push bar 1 up", "Step back", "Pull the drawer", "Push bar F left",
  ] {
    tab.click(control)
  }

  // F3 is cut along its top and down its right side.
  for square in ["Top left", "Top right", "Middle left"] { tab.click("{square}: blank") }
  guess_where_there_is_no_tooth(tab)
  expect tab.count(css(".mistake")) == 0 and not tab.is_visible(unscored)

  open_the_box(tab)
  expect tab.is_visible("Inside is a carved wren, and a note.")
  expect tab.texts(css("dd")) == ["12", "10", "2", "1", "2 of 3"]
  expect tab.count(css(".mistake")) == 1
  expect tab.count(css("[transform='translate(-53 185)'] > .mistake")) == 1
  expect tab.is_disabled("Top center: blank") and tab.is_visible(unscored)
}

test "guesses where there's no tooth get no figure, and no cross" {
  tab = open_quietly("/")
  guess_where_there_is_no_tooth(tab)
  open_the_box(tab)
  expect tab.texts(css("dd")) == ["10", "10", "0", "0"] and tab.count(css(".mistake")) == 0
}

test "someone who made no guesses isn't marked on them" {
  tab = open_quietly("/")
  open_the_box(tab)
  expect tab.texts(css("dd")) == ["10", "10", "0", "0"]
}

test "ink that has corrected a wrong guess isn't crossed out" {
  tab = open_quietly("/")
  tab.type("Crossing", "F3")
  for control in ["Bottom center: blank", "Push bar F left"] { tab.click(control) }
  open_the_box(tab)
  expect tab.is_visible("Bottom center: wood, felt") and tab.count(css(".mistake")) == 0
  expect tab.texts(css("dd")).last() == "0 of 1"

  tab.click("Ink what I've felt")
  expect tab.is_visible("Bottom center: notch, suspected") and tab.count(css(".mistake")) == 1
}

test "a hint that's asked for again counts again only after a reload" {
  tab = open_quietly("/")
  for control in ["Hint", "Hint"] { tab.click(control) }
  tab.reload()
  tab.click("Hint")
  open_the_box(tab)
  expect tab.texts(css("dt")) == ["your steps", "the maker's", "knocks", "hints"]
  expect tab.texts(css("dd")) == ["10", "10", "0", "2"]
}
