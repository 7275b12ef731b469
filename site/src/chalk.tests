import test_tabs { BrowserTab, css, wait }
import ./bars { all_moves }
import ./player { open_quietly, play, report }
import ./words

with test_tabs

// The pushes whose ends have this mark, or none. A screen reader has to be told the same.
fn marked(tab: BrowserTab, forecast: Forecast?) -> List<Text> {
  all_moves.filter_map(move => {
    end = "#bar-{move.bar}-{move.way.name}"
    id = tab.attribute(css(end), "aria-describedby")
    if id != forecast.map(id_in_key) { return none }
    if forecast is some(it) {
      expect tab.count(css("{end} .chalk[data-forecast={it.name}]")) == 1
      expect tab.texts(css("#{id_in_key(it)}")) == [Text(it.name)]
    } else {
      expect tab.count(css("{end} .chalk")) == 0
    }

    "{bars.name(move.bar)} {words.direction(move)}"
  })
}

fn pencil(tab: BrowserTab, crossing: Str, square: Str, is_wood: Bool) {
  tab.type("Crossing", crossing)
  tab.click("{square}: blank")
  if is_wood { tab.click("{square}: notch, suspected") }
}

test "chalk follows each push, and a knock stops only the pushes that aim at its square" {
  tab = open_quietly("/")
  expect marked(tab, :untried).size == 16
  expect marked(tab, none)
    == ["A right", "B right", "D left", "F right", "1 down", "3 up", "4 down", "5 down"]

  play(tab, "F left, 6 down, 1 up")
  expect marked(tab, :stopped) == ["F left"] and marked(tab, :sure) == ["1 down", "6 up"]
  expect marked(tab, :untried).size == 13

  play(tab, "2 up, E right, 1 up, C right, 3 down")
  expect marked(tab, :untried).has("F left") and marked(tab, :sure) == ["3 up"]
}

test "chalk follows the pencil, goes by it alone with ink off, and can be turned off for good" {
  tab = open_quietly("/")
  pencil(tab, "F3", "Bottom center", false)
  expect marked(tab, :hopeful) == ["F left"]
  pencil(tab, "F1", "Top center", true)
  expect marked(tab, :doubtful) == ["F left"] and marked(tab, :untried).size == 15
  play(tab, "F left")
  expect marked(tab, :stopped) == ["F left"]
  tab.click("Ink what I've felt")
  expect marked(tab, :doubtful) == ["F left"]

  tab.click("Chalk the bars")
  tab.reload()
  expect not tab.is_checked("Chalk the bars") and marked(tab, none).size == 24
  expect tab.count(css(".chalk")) == 0
  tab.click("Chalk the bars")
  expect marked(tab, :doubtful) == ["F left"]
}

test "a doubtful push can be made, and is then sure unless ink is off" {
  tab = open_quietly("/")
  pencil(tab, "A6", "Top right", true)
  expect marked(tab, :doubtful) == ["6 down"]
  play(tab, "6 down")
  expect report(tab) == "Bar 6 slides down."
  play(tab, "6 up")
  expect marked(tab, :sure) == ["6 down"]
  tab.click("Ink what I've felt")
  expect marked(tab, :doubtful) == ["6 down"] and marked(tab, :sure).is_empty()
}

test "a stopped push can be made too" {
  tab = open_quietly("/")
  play(tab, "F left, 6 down, F left")
  expect player.tally(tab) == "1 step · 2 knocks"
}

test "a screen reader hears both of a bar's forecasts on coming to either end" {
  tab = open_quietly("/")
  play(tab, "1 up")
  group = css("g[role=group]:has(> #bar-6-forth)")
  expect tab.attribute(group, "aria-label") == "Bar 1, up untried, down sure"
  tab.click("Chalk the bars")
  expect tab.attribute(group, "aria-label") == "Bar 1"
}

test "the key has five different marks, and no chalk shows once the drawer is open" {
  tab = open_quietly("/")
  expect tab.texts(css(".chalk-key li")) == ["stopped", "sure", "doubtful", "hopeful", "untried"]
  outlines =
    Forecast.all.map(it => tab.attribute(css(".chalk-key [data-forecast={it.name}] path"), "d"))
  expect Set.of(outlines).size == 5

  player.open_the_box(tab)
  expect tab.count(css(".chalk")) == 0
  wait(5s)
  expect tab.is_visible("Replay") and tab.count(css(".chalk")) == 0
}

test "the untried mark is a question mark on the bars, in the key and in the help" {
  hook_and_dot =
    "[data-forecast=untried] path[d='M-6-6C-6-12 6-12 6-5.5C6-1.5 0-1.5 0 3M0 10.5V10.6']"
  tab = open_quietly("/")
  expect tab.count(css(".bar-end {hook_and_dot}")) == marked(tab, :untried).size
  expect tab.count(css(".chalk-key {hook_and_dot}")) == 1
  tab.click("How it works")
  expect tab.count(css("dialog {hook_and_dot}")) == 1
}
