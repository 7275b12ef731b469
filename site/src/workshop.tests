import json
import test_tabs { BrowserTab, TabStorageArea, css, open_tab, wait }
import ./attempt { Deed }
import ./bars { Move }
import ./maker
import ./player { miss_a_save, open_quietly, open_the_box, open_with, report, tally, title }
import ./shelf { Guess, Shelf, Work }

with test_tabs

fn begun_tab() -> BrowserTab {
  tab = open_quietly("/")
  for control in ["Push bar 6 down", "Push bar F left", "Top left: blank"] { tab.click(control) }
  tab
}

fn is_as_begun(tab: BrowserTab) -> Bool {
  tally(tab) == "1 step · 1 knock" and tab.is_visible("Top left: notch, suspected")
}

fn in_workshop(tab: BrowserTab, control: Str) {
  tab.click("Another box")
  tab.click(control)
}

test "a box waits on the shelf as it was left, through a reload too" {
  set_time_limit(120s)
  tab = begun_tab()
  tab.reload()
  expect is_as_begun(tab)

  in_workshop(tab, "New journeyman box")
  made = title(tab)
  expect made.starts_with("Journeyman") and tally(tab) == "0 steps · 0 knocks"
  expect tab.count(css(".plan .pencil, .plan .ink")) == 0
  tab.visit("/")
  expect title(tab) == made

  tab.click("Another box")
  expect tab.texts(css("dialog li small")) == ["untouched", "begun"]
  tab.click(css("dialog li:last-child button"))
  expect is_as_begun(tab) and tab.address() == "/?box=apprentice-1"
}

test "a link names a box, and a damaged one gives the first" {
  expect title(open_quietly("/?box=master-")) == "Apprentice box No. 1"
  expect title(open_quietly("/?box=journeyman-12")) == "Journeyman box No. 12"
}

test "a linked box is saved only once the player acts, and isn't lost by leaving it" {
  set_time_limit(120s)
  tab = begun_tab()
  before = tab.stored(:unsent, "shelf")
  tab.visit("/?box=journeyman-12")
  wait(1m)
  expect before is not none and tab.stored(:unsent, "shelf") == before

  in_workshop(tab, css("dialog li:last-child button"))
  expect is_as_begun(tab)
  tab.click("Another box")
  expect tab.texts(css("dialog li span")) == ["Apprentice box No. 1", "Journeyman box No. 12"]
}

test "starting over asks first" {
  set_time_limit(120s)
  tab = begun_tab()
  in_workshop(tab, "Start this box over")
  tab.click("Cancel")
  tab.click("Close")
  expect is_as_begun(tab)

  in_workshop(tab, "Start this box over")
  tab.click("Start over")
  tab.reload()
  expect tally(tab) == "0 steps · 0 knocks" and tab.count(css(".plan .pencil")) == 0
}

test "a new box that's made during the ending keeps its secrets" {
  set_time_limit(120s)
  tab = open_quietly("/")
  open_the_box(tab)
  wait(each(1s, 3s, 6s))
  in_workshop(tab, "New apprentice box")
  wait(10s)
  expect tab.count(css(".mechanism")) == 0
  expect report(tab) == "Twelve bars cross under the lid, and lock the drawer."
}

test "two tabs share one box, and leave each other's boxes alone" {
  (first, second) = (open_quietly("/"), open_quietly("/"))
  other = open_quietly("/?box=apprentice-2")
  first.click("Push bar 6 down")
  other.click("Pull the drawer")
  second.click("Push bar 1 up")
  expect tally(first) == "2 steps · 0 knocks" and tally(second) == tally(first)
  other.reload()
  expect tally(other) == "0 steps · 1 knock"
}

test "the box can be played if the shelf is unreadable, or can't be saved" {
  tab = open_tab("/")
  tab.store(each(TabStorageArea.local, TabStorageArea.unsent), "shelf", "sawdust")
  tab.reload()
  tab.set_storage_full(true)
  open_the_box(tab)
  expect report(tab) == "The drawer slides open."
}

// Apprentice box No. 1 as `begun_tab` leaves it, and another box.
const earlier_shelf = `{"works":[{"design":{"grade":"apprentice","number":1},`
  + `"deeds":[{"push":{"bar":11,"way":"forth"}},{"push":{"bar":5,"way":"back"}}],`
  + `"guesses":[{"square":{"crossing":{"lettered":5,"numbered":8},"column":0,"row":2},`
  + `"mark":"notch"}],"hints_taken":0,"is_opened":false},`
  + `{"design":{"grade":"master","number":7},"deeds":["pull"],"guesses":[],`
  + `"hints_taken":0,"is_opened":false}]}`

test "a shelf that an earlier version saved is carried on, and left for it to read" {
  tab = open_quietly("/")
  tab.store(:local, "shelf", earlier_shelf)
  if each(false, true) { tab.reload() }
  expect is_as_begun(tab)

  tab.click("Push bar 1 up")
  tab.reload()
  expect tally(tab) == "2 steps · 1 knock"
  tab.click("Another box")
  expect tab.texts(css("dialog li span")) == ["Apprentice box No. 1", "Master box No. 7"]
  expect tab.stored(:local, "shelf") == earlier_shelf
}

test "an opened box keeps its figures through a reload" {
  tab = begun_tab()
  for control in ["Hint", "Step back"] { tab.click(control) }
  open_the_box(tab)
  tab.reload()
  expect tab.texts(css("dd")) == ["12", "10", "1", "1", "1 of 1"]
  tab.click("Another box")
  expect tab.texts(css("dialog li small")) == ["opened"]
}

// The pinned boxes are made by native code, and the page makes its own in JavaScript.
test "a link gives the very box that its design names" {
  set_time_limit(120s)
  design = maker.Design { grade: each(maker.Grade.all), number: maker.last_number }
  puzzle = maker.build(design)
  tab = open_quietly("/?box={design.code()}")
  expect player.drawn_stops(tab) == puzzle.start().map(stop => "{stop}").join("")
  for move in puzzle.opening() { player.push(tab, move) }
  tab.click("Pull the drawer")
  expect tab.texts(css("dd")) == ["{design.grade.steps}", "{design.grade.steps}", "0", "0"]
}

// It still shows its one step, though a second has been saved since.
fn tab_that_missed_a_step(is_in_workshop: Bool = false) -> BrowserTab {
  tab = open_quietly("/")
  tab.click("Push bar 6 down")
  miss_a_save(tab, ["Push bar 1 up"], is_in_workshop: is_in_workshop)
  expect tally(tab) == "1 step · 0 knocks"
  tab
}

test "a tab that missed a save goes on from it, and doesn't write over it" {
  tab = tab_that_missed_a_step()
  (control, steps, latest) = each(
    ("Push bar 2 up", 3, "Bar 2 slides up."),
    ("Step back", 3, "Bar 1 slides down."),
    ("Hint", 2, "Bar 1 slides up."),
    ("Top left: blank", 2, "Bar 1 slides up."),
  )

  tab.click(control)
  expect tally(tab) == "{steps} steps · 0 knocks"
  tab.reload()
  expect tally(tab) == "{steps} steps · 0 knocks" and report(tab) == latest
}

test "a tab that missed a save takes down the latest work, and can start it over" {
  set_time_limit(120s)
  (is_in_workshop, is_starting_over) = (each(false, true), each(false, true))
  tab = tab_that_missed_a_step(is_in_workshop: is_in_workshop)
  if not is_in_workshop { tab.click("Another box") }
  tab.click(if is_starting_over { "Start this box over" } else { css("dialog li button") })
  if is_starting_over { tab.click("Start over") }
  expected = if is_starting_over { "0 steps · 0 knocks" } else { "2 steps · 0 knocks" }
  expect tally(tab) == expected
  tab.reload()
  expect tally(tab) == expected
}

// A page that's busy loading has a copy of the storage from when it began, and whatever it writes
// lands later. Another browser stands in for that copy here.
test "a link that opens in the background doesn't undo a step that's made meanwhile" {
  tab = begun_tab()
  before = tab.stored(:unsent, "shelf")
  loading = open_tab("/", browser: "loading")
  loading.store(:unsent, "shelf", before)

  tab.click("Push bar 1 up")
  loading.visit("/?box=apprentice-2")
  after = loading.stored(:unsent, "shelf")
  if after != before { tab.store(:unsent, "shelf", after) }
  expect tally(tab) == "2 steps · 1 knock"
}

fn apprentice(number: Int) -> Work {
  Work { design: maker.Design { grade: :apprentice, number: maker.Number(number) } }
}

// Latest first, it has Nos. 2 to 40 as `work_on` gives them, and then No. 1 with two steps.
fn tab_with_full_shelf(work_on: fn(Int) -> Work) -> BrowserTab {
  steps: List<Deed> = [:push(Move { bar: 11, way: :forth }), :push(Move { bar: 6, way: :back })]
  works = List.filled_by(39, i => work_on(i + 2)) + [Work { ..apprentice(1), deeds: steps }]
  tab = open_with(json.encode(Shelf { works }))
  expect title(tab) == "Apprentice box No. 2"
  tab
}

// Has a new box made, and leaves the workshop open.
fn expect_dropped(tab: BrowserTab, number: Int) {
  tab.click("Another box")
  (before, gone) = (tab.texts(css("dialog li span")), "Apprentice box No. {number}")
  warnings = tab.texts(css("dialog .dropped"))
  tab.click("New master box")
  tab.click("Another box")
  expect tab.texts(css("dialog li span")) == [title(tab)] + before.filter(it => it != gone)
  expect warnings == ["The shelf is full, so a new box takes the place of {gone}."]
}

test "a full shelf drops its oldest untouched box, and keeps a half-solved one" {
  set_time_limit(120s)
  tab = tab_with_full_shelf(apprentice)
  expect_dropped(tab, 40)
  tab.click(css("dialog li:last-child button"))
  expect title(tab) == "Apprentice box No. 1" and tally(tab) == "2 steps · 0 knocks"
}

test "a box with just a pencil mark, a hint or a pull is begun, and isn't dropped as untouched" {
  set_time_limit(120s)
  guess = Guess { square: bars.all_crossings[0].squares()[0], mark: :notch }
  touched = each(
    Work { ..apprentice(40), guesses: [guess] },
    Work { ..apprentice(40), hints_taken: 1 },
    Work { ..apprentice(40), deeds: [:pull] },
  )

  tab = tab_with_full_shelf(number => if number == 40 { touched } else { apprentice(number) })
  expect_dropped(tab, 39)
  expect tab.texts(css("dialog li small"))[37..] == ["untouched", "begun", "begun"]
}

test "with none untouched, a full shelf drops its oldest opened box, or else its oldest" {
  set_time_limit(120s)
  has_opened = each(true, false)
  tab = tab_with_full_shelf(number => {
    Work { ..apprentice(number), deeds: [:pull], is_opened: has_opened and number is 10 | 20 }
  })

  expect_dropped(tab, if has_opened { 20 } else { 1 })
}

test "the workshop gives its rule for making room, and names no box while there is some" {
  tab = open_quietly("/")
  tab.click("Another box")
  rule = "the oldest untouched box, or else the oldest opened one, or else the oldest of all."
  expect tab.has_text(css("dialog"), rule) and tab.count(css("dialog .dropped")) == 0
}

// Latest first, the shelf has Nos. 1 to 40, each with one pull unless it's `untouched`.
fn tab_on_a_linked_box(untouched: Int? = none, code: Str = "master-7") -> BrowserTab {
  works = List.filled_by(40, i => {
    Work { ..apprentice(i + 1), deeds: if untouched == i + 1 { [] } else { [:pull] } }
  })

  open_with(json.encode(Shelf { works }), address: "/?box={code}")
}

fn rows(tab: BrowserTab) -> List<Text> { tab.texts(css("dialog li")) }

fn begun_rows(last: Int) -> List<Text> {
  List.filled_by(last, i => "Apprentice box No. {i + 1} begun")
}

test "a linked box stays off a shelf of forty begun ones until it's played" {
  set_time_limit(120s)
  tab = tab_on_a_linked_box()
  before = tab.stored(:unsent, "shelf")
  tab.click("Another box")
  expect tab.texts(css("dialog .dropped"))
    == ["The shelf is full, so a new box takes the place of Apprentice box No. 40."]
  for control in ["Start this box over", "Start over"] { tab.click(control) }
  tab.reload()
  tab.click("Another box")
  expect rows(tab) == begun_rows(40) and tab.stored(:unsent, "shelf") == before

  for control in ["Close", "Pull the drawer", "Another box"] { tab.click(control) }
  expect rows(tab) == ["Master box No. 7 begun"] + begun_rows(39)
}

test "a linked box takes an untouched one's place as soon as the workshop opens" {
  set_time_limit(120s)
  tab = tab_on_a_linked_box(untouched: 20)
  tab.click("Another box")
  expect rows(tab)
    == ["Master box No. 7 untouched"] + begun_rows(40).filter(row => not row.contains("No. 20 "))
}

test "an untouched linked box costs no game whatever is pressed, and an order costs just one" {
  set_time_limit(120s)
  tab = tab_on_a_linked_box()
  for control in ["Start here", "Chalk the bars", "Another box", "Close", "Another box"] {
    tab.click(control)
  }

  expect rows(tab) == begun_rows(40)
  if each(false, true) {
    tab.click(css("dialog li:first-child button"))
    tab.click("Another box")
    expect rows(tab) == begun_rows(40)
  } else {
    for control in ["New journeyman box", "Another box"] { tab.click(control) }
    expect rows(tab) == ["{title(tab)} untouched"] + begun_rows(39)
  }
}

test "a pencil mark puts a linked box on the shelf, and it's next to go once that's rubbed out" {
  set_time_limit(120s)
  tab = tab_on_a_linked_box()
  for control in ["Top left: blank", "Another box"] { tab.click(control) }
  expect rows(tab) == ["Master box No. 7 begun"] + begun_rows(39)

  for control in [
    "Close",
    "Top left: notch, suspected",
    "Top left: wood, suspected",
    "Another box",
  ] {
    tab.click(control)
  }

  expect rows(tab) == ["Master box No. 7 untouched"] + begun_rows(39)
  expect tab.texts(css("dialog .dropped"))
    == ["The shelf is full, so a new box takes the place of Master box No. 7."]
}

test "a box that's started over stays on a full shelf, and is next to go" {
  set_time_limit(120s)
  tab = tab_on_a_linked_box(code: "apprentice-20")
  for control in ["Another box", "Start this box over", "Start over", "Another box"] {
    tab.click(control)
  }

  others = begun_rows(40).filter(row => not row.contains("No. 20 "))
  expect rows(tab) == ["Apprentice box No. 20 untouched"] + others
  expect tab.texts(css("dialog .dropped"))
    == ["The shelf is full, so a new box takes the place of Apprentice box No. 20."]
}

test "Start over in one tab clears the other's tally, pins and chalk, and they go on together" {
  set_time_limit(120s)
  first = open_quietly("/")
  player.play(first, "6 down, 1 up")
  for control in ["Pin this position", "Pull the drawer"] { first.click(control) }
  expect player.places(first).size == 2 and player.drawer_chalk(first) == "F stopped"

  second = open_quietly("/")
  expect tally(second) == "2 steps · 1 knock"
  for control in ["Another box", "Start this box over", "Start over"] { second.click(control) }
  expect tally(first) == "0 steps · 0 knocks"
  expect player.places(first) == ["Start here"] and player.drawer_chalk(first) == ""

  player.play(first, "1 up")
  expect tally(first) == "1 step · 0 knocks" and tally(second) == "1 step · 0 knocks"
}
