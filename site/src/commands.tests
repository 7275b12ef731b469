import test_tabs { css, open_tab }
import ./player { first_puzzle, report }
import ./words

with test_tabs

test "the box can be opened by the keyboard alone" {
  set_time_limit(120s)
  tab = open_tab("/")
  for move in first_puzzle().opening() {
    tab.press(bars.name(move.bar).lower_ascii())
    tab.press(words.direction(move))
  }

  tab.press("z")
  expect report(tab) == "Bar F slides right."
  tab.press("h")
  expect report(tab) == "Try pushing bar F left."
  tab.press("t")
  expect tab.is_checked("Lay the tracing on the lid")
  for key in ["left", "p", "z", "h", "right"] { tab.press(key) }
  expect report(tab) == "The drawer slides open."
}

test "keys don't reach the box while the help is open" {
  set_time_limit(120s)
  tab = open_tab("/")
  tab.click("How it works")
  tab.press("p")
  tab.click("Back to the box")
  expect tab.texts(css(".tally")) == ["0 steps · 0 knocks"]
}

test "a bar can be chosen by the capital that's written on it" {
  tab = open_tab("/")
  tab.press("shift+f")
  expect tab.is_focused("Push bar F right")
}

fn after_pressing(keys: Str) -> (Text, Int?) {
  tab = open_tab("/", browser: keys)
  for control in ["Sound", "Push bar 1 up", "Push bar 2 down"] { tab.click(control) }
  tab.focus("Sound")
  tab.press(keys)
  ends = List.filled_by(bars.bar_count, bar => css("#bar-{bar}-forth"))
  (tab.screen(), ends.find_where(end => tab.is_focused(end)))
}

test "every letter that's a key does something, and the same as a capital" {
  set_time_limit(120s)
  untouched = after_pressing("q")
  for command in general + for_bars[..bars.bars_each_way] {
    plain = after_pressing(command.keys)
    expect plain != untouched and after_pressing("shift+{command.keys}") == plain
  }
}

// The window is short enough that Space could scroll it.
test "Space and Enter pull the drawer, and an arrow with Ctrl or Alt pushes nothing" {
  set_time_limit(120s)
  tab = player.open_quietly("/")
  tab.resize(390, 664)
  tab.focus("Pull the drawer")
  before = tab.bounding_box(css("h1"))
  tab.press("space")
  test_tabs.wait(1s)
  expect player.tally(tab) == "0 steps · 1 knock" and tab.bounding_box(css("h1")) == before

  for key in ["1", "ctrl+up", "alt+up"] { tab.press(key) }
  expect player.tally(tab) == "0 steps · 1 knock" and player.drawn_stops(tab) == "221012210221"
  tab.press("up")
  expect report(tab) == "Bar 1 slides up."
  tab.press_in("Pull the drawer", "enter")
  expect player.tally(tab) == "1 step · 2 knocks"
}
