// Pulling the drawer by hand, and the chalk on its front.
import test_tabs { BrowserTab, css, wait }
import ./player {
  body, drawer_chalk, middle_of, open_quietly, open_with, play, report, tally, touch_tab,
}

with test_tabs

const pull = "Pull the drawer"

test "the drawer can be tugged with a finger" {
  set_time_limit(120s)
  tab = touch_tab()
  (x, y) = middle_of(tab, pull)
  tab.finger_down(body(), x, y)
  tab.finger_move(body(), x, y + 40.0)
  tab.finger_up()
  expect report(tab) == "The drawer is held fast. Bar F trembles."
}

test "a finger on the drawer's chalk pulls it, though the chalk goes as the drawer opens" {
  set_time_limit(120s)
  tab = touch_tab()
  tab.tap(pull)
  for move in player.first_puzzle().opening() { player.push(tab, move) }
  tab.tap(css(".front .chalk"))
  expect report(tab) == "The drawer slides open."
}

// Bar 4 of the first box starts as far down as it goes.
test "a press on the drawer pulls it, even just below a bar" {
  set_time_limit(120s)
  tab = open_quietly("/")
  tab.point_at(css(".box"), 20.0, 378.0)
  tab.pointer_down()
  tab.pointer_up()
  expect report(tab) == "The drawer is held fast. Bar F trembles."
}

test "a bar gets its letter by trembling at a pull, and not at a push" {
  tab = open_quietly("/")
  expect drawer_chalk(tab) == ""
  play(tab, "2 down")
  expect report(tab).ends_with("Bar E trembles.") and drawer_chalk(tab) == ""
  tab.click(pull)
  expect drawer_chalk(tab) == "F stopped"
}

test "a mark follows its bar, and none shows once the drawer is open or in either replay" {
  set_time_limit(120s)
  tab = open_quietly("/")
  tab.click(pull)
  for push in "6 down, 1 up, 2 up, E right, 1 up, C right, 3 down, 3 down, F left".split(',') {
    play(tab, push)
    expect drawer_chalk(tab) == "F stopped"
  }

  play(tab, "F left")
  expect drawer_chalk(tab) == "F sure"
  tab.click("Step back")
  expect drawer_chalk(tab) == "F stopped"
  play(tab, "F left")
  tab.click(pull)
  expect report(tab) == "The drawer slides open." and drawer_chalk(tab) == ""

  wait(3s)
  tab.type("Replay", "1")
  expect report(tab) == "The drawer is held fast. Bar F trembles." and drawer_chalk(tab) == ""
  tab.click("The maker's way")
  expect tab.count(css(".drawer.open")) == 0 and drawer_chalk(tab) == ""
}

fn tab_with_two_latches() -> BrowserTab {
  tab = open_quietly("/?box=journeyman-62")
  tab.click(pull)
  play(tab, "F left, F left")
  expect drawer_chalk(tab) == "F sure"
  tab.click(css(".latch-chalk text", text: "F"))
  expect report(tab) == "The drawer is held fast. Bar B trembles."
  expect drawer_chalk(tab) == "B stopped, F sure"
  tab
}

test "a tap on a letter pulls the drawer, and the marks follow a walk" {
  tab = tab_with_two_latches()
  tab.click("Start 2 steps away")
  wait(2s)
  expect drawer_chalk(tab) == "B stopped, F stopped" and tally(tab) == "4 steps · 2 knocks"
}

test "a master box's three letters are in alphabetical order, each with its own mark" {
  tab = open_quietly("/?box=master-16")
  tab.click(pull)
  expect report(tab).ends_with("Bar D trembles.")
  for (pushes, bar) in [("2 up, 2 up, D right, D right", "C"), ("C left, C left", "F")] {
    play(tab, pushes)
    tab.click(pull)
    expect report(tab).ends_with("Bar {bar} trembles.")
  }

  expect drawer_chalk(tab) == "C sure, D sure, F stopped"
  play(tab, "C right")
  expect drawer_chalk(tab) == "C stopped, D sure, F stopped"
}

test "the letters outlast the switches and a reload, but not Start over" {
  set_time_limit(120s)
  tab = tab_with_two_latches()
  tab.click("Ink what I've felt")
  expect drawer_chalk(tab) == "B untried, F untried"
  for switch in ["Ink what I've felt", "Chalk the bars"] { tab.click(switch) }
  expect drawer_chalk(tab) == ""
  tab.click("Chalk the bars")
  tab.reload()
  expect drawer_chalk(tab) == "B stopped, F sure"
  for control in ["Another box", "Start this box over", "Start over"] { tab.click(control) }
  expect drawer_chalk(tab) == ""
}

// This is how the page saved a pull, F left and F left before the drawer had chalk.
const old_save = `{"works":[{"design":{"grade":"journeyman","number":62},`
  + `"deeds":["pull",{"push":{"bar":5,"way":"back"}},{"push":{"bar":5,"way":"back"}}],`
  + `"guesses":[],"hints_taken":0,"is_opened":false,"pins":[]}]}`

test "a game that was saved before the drawer had chalk gets its letters" {
  tab = open_with(old_save, address: "/?box=journeyman-62")
  expect tab.count(css(".notice")) == 0
  expect drawer_chalk(tab) == "F sure" and tally(tab) == "2 steps · 1 knock"
}

// E has let go, but no pull has shown which end it does that at.
test "the drawer doesn't give away which end a bar lets go at" {
  tab = open_quietly("/?box=master-40")
  tab.click(pull)
  expect drawer_chalk(tab) == "E stopped"
  play(tab, "E right")
  expect drawer_chalk(tab) == "E untried"
}

test "a pull is answered the same whatever is chalked, and counts even with chalk off" {
  tab = open_quietly("/?box=journeyman-62")
  switch = each("Ink what I've felt", "Chalk the bars")
  for (pushes, bar) in [("F left", "F"), ("F left", "B"), ("F right", "F")] {
    play(tab, pushes)
    tab.click(pull)
    expect report(tab) == "The drawer is held fast. Bar {bar} trembles."
    tab.click(switch)
  }

  tab.click(switch)
  expect drawer_chalk(tab) == "B stopped, F stopped" and tally(tab) == "3 steps · 3 knocks"
}
