import test_tabs { BrowserTab, css, wait }
import ./player { miss_a_save, open_quietly, open_with, places, play, tally }

with test_tabs

const pin_here = "Pin this position"

fn pin_after_each(tab: BrowserTab, pushes: Str) {
  for push in pushes.split(',') {
    play(tab, push)
    tab.click(pin_here)
  }
}

test "a distance is the fewest sure pushes, whatever the switches say" {
  tab = open_quietly("/")
  expect places(tab) == ["Start here"]
  play(tab, "6 down")
  expect places(tab) == ["Start 1 step away"]

  // Step back would take eight, and the hidden lock allows four.
  play(tab, "2 up, E right, 1 up, 1 up, C right, E left, C left")
  for switch in ["Ink what I've felt", "Chalk the bars"] {
    expect places(tab) == ["Start 6 steps away"]
    tab.click(switch)
  }

  expect places(tab) == ["Start 6 steps away"]
}

test "the start can't be pinned, and nor can a position that already is" {
  tab = open_quietly("/")
  expect tab.is_disabled(pin_here)
  pin_after_each(tab, "6 down")
  expect tab.is_disabled(pin_here) and places(tab) == ["Start 1 step away", "Pin I here"]
  play(tab, "6 up")
  expect tab.is_disabled(pin_here) and tab.count(css(".places .icon")) == 1
}

test "there are five pins at most, a new one takes the lowest free name, and Start over removes them" {
  set_time_limit(120s)
  tab = open_quietly("/")
  pin_after_each(tab, "6 down, 1 up, 2 up, E right, 1 up")
  play(tab, "C right")
  expect tab.is_disabled(pin_here)
  tab.click("Remove Pin II")
  tab.click(pin_here)
  if each(false, true) { tab.reload() }
  expect places(tab) == [
    "Start 6 steps away",
    "Pin I 5 steps away",
    "Pin II here",
    "Pin III 3 steps away",
    "Pin IV 2 steps away",
    "Pin V 1 step away",
  ]

  tab.click("Another box")
  tab.click("Start this box over")
  expect tab.has_text(css("dialog.confirm"), "your pins are removed")
  tab.click("Start over")
  expect places(tab) == ["Start here"]
  tab.reload()
  expect places(tab) == ["Start here"]
}

test "pins stay with their own box, and two tabs share them" {
  (first, second) = (open_quietly("/"), open_quietly("/"))
  pin_after_each(first, "6 down")
  pin_after_each(second, "1 up")
  first.click("Remove Pin I")
  expect places(first) == ["Start 2 steps away", "Pin II here"] and places(second) == places(first)

  first.click("Another box")
  first.click("New apprentice box")
  expect places(first) == ["Start here"]
  first.click("Another box")
  first.click(css("dialog li:last-child button"))
  expect places(first) == ["Start 2 steps away", "Pin II here"]
}

test "a tab that missed a pin doesn't write over it" {
  tab = open_quietly("/")
  pin_after_each(tab, "6 down")
  play(tab, "1 up")
  miss_a_save(tab, [pin_here, "Push bar 2 up"])

  (control, left) = each(
    (pin_here, "Pin I 2 steps away, Pin II 1 step away, Pin III here"),
    ("Remove Pin I", "Pin II 1 step away"),
  )

  tab.click(control)
  tab.reload()
  expect places(tab)[1..].join(", ") == left
}

// This is how the page saved 6 down and 1 up before it had pins.
const old_save = `{"works":[{"design":{"grade":"apprentice","number":1},`
  + `"deeds":[{"push":{"bar":11,"way":"forth"}},{"push":{"bar":6,"way":"back"}}],`
  + `"guesses":[],"hints_taken":0,"is_opened":false}]}`

test "an old save has no pins, and a saved pin that's out of reach is all that's left out" {
  set_time_limit(120s)
  tab = open_with(old_save)
  expect places(tab) == ["Start 2 steps away"] and tab.count(css(".notice")) == 0
  tab.click(pin_here)
  pin_after_each(tab, "2 up")

  // The second of these fits the hidden lock, but takes a push that has never been made.
  saved = tab.stored(:unsent, "shelf") else panic("the pins were saved")
  edited = saved.replace(
    `{"number":1,"stops":[2,2,1,0,1,2,1,1,0,2,2,2]}`,
    each(
      `{"number":1,"stops":[2,2,1,0,1,2,1,1,1,2,2,2]}`,
      `{"number":1,"stops":[2,2,1,0,2,2,1,0,0,2,2,2]}`,
      `{"number":1,"stops":[2,2,1,0,1,2,1,1,-1,2,2,2]}`,
      `{"number":1,"stops":[2,2,1]}`,
      `{"number":6,"stops":[2,2,1,0,1,2,1,1,0,2,2,2]}`,
    ),
  )

  tab.store(:unsent, "shelf", edited, is_heard: false)
  tab.reload()
  expect tally(tab) == "3 steps · 0 knocks" and tab.count(css(".notice")) == 0
  expect places(tab) == ["Start 3 steps away", "Pin II here"]
}

test "no pins show once the drawer is open" {
  tab = open_quietly("/")
  pin_after_each(tab, "6 down")
  play(tab, "6 up")
  player.open_the_box(tab)
  expect tab.count(css(".places")) == 0
  wait(5s)
  expect tab.count(css(".places")) == 0
}
