// Which box a shelf of forty gives up, and when a linked box stays off it.
import json
import test_tabs { BrowserTab, css }
import ./attempt { Deed }
import ./bars { Move }
import ./maker
import ./player { open_with, tally, title }
import ./shelf { Guess, Shelf, Work }

with test_tabs

fn apprentice(number: Int) -> Work {
  Work { design: maker.Design { grade: :apprentice, number: maker.Number(number) } }
}

// Latest first, it has Nos. 2 to 40 as `work_on` gives them, and then No. 1 with two steps.
fn tab_with_full_shelf(work_on: fn(Int) -> Work) -> BrowserTab {
  steps: List<Deed> = [:push(Move { bar: 11, way: :forth }), :push(Move { bar: 6, way: :back })]
  works = List.filled_by(39, i => work_on(i + 2)) + [Work { ..apprentice(1), deeds: steps }]
  tab = open_with(json.encode(Shelf { works }))
  expect title(tab) == "Apprentice box No. 2"
  tab
}

// Has a new box made, and leaves the workshop open.
fn expect_dropped(tab: BrowserTab, number: Int) {
  tab.click("Another box")
  (before, gone) = (tab.texts(css("dialog li span")), "Apprentice box No. {number}")
  warnings = tab.texts(css("dialog .dropped"))
  tab.click("New master box")
  tab.click("Another box")
  expect tab.texts(css("dialog li span")) == [title(tab)] + before.filter(it => it != gone)
  expect warnings == ["The shelf is full, so a new box takes the place of {gone}."]
}

test "a full shelf drops its oldest untouched box, and keeps a half-solved one" {
  set_time_limit(120s)
  tab = tab_with_full_shelf(apprentice)
  expect_dropped(tab, 40)
  tab.click(css("dialog li:last-child button"))
  expect title(tab) == "Apprentice box No. 1" and tally(tab) == "2 steps · 0 knocks"
}

test "a box with just a pencil mark, a hint or a pull is begun, and isn't dropped as untouched" {
  set_time_limit(120s)
  guess = Guess { square: bars.all_crossings[0].squares()[0], mark: :notch }
  touched = each(
    Work { ..apprentice(40), guesses: [guess] },
    Work { ..apprentice(40), hints_taken: 1 },
    Work { ..apprentice(40), deeds: [:pull] },
  )

  tab = tab_with_full_shelf(number => if number == 40 { touched } else { apprentice(number) })
  expect_dropped(tab, 39)
  expect tab.texts(css("dialog li small"))[37..] == ["untouched", "begun", "begun"]
}

test "with none untouched, a full shelf drops its oldest opened box, or else its oldest" {
  set_time_limit(120s)
  has_opened = each(true, false)
  tab = tab_with_full_shelf(number => {
    Work { ..apprentice(number), deeds: [:pull], is_opened: has_opened and number is 10 | 20 }
  })

  expect_dropped(tab, if has_opened { 20 } else { 1 })
}

// Latest first, the shelf has Nos. 1 to 40, each with one pull unless it's `untouched`.
fn tab_on_a_linked_box(untouched: Int? = none, code: Str = "master-7") -> BrowserTab {
  works = List.filled_by(40, i => {
    Work { ..apprentice(i + 1), deeds: if untouched == i + 1 { [] } else { [:pull] } }
  })

  open_with(json.encode(Shelf { works }), address: "/?box={code}")
}

fn rows(tab: BrowserTab) -> List<Text> { tab.texts(css("dialog li")) }

fn begun_rows(last: Int) -> List<Text> {
  List.filled_by(last, i => "Apprentice box No. {i + 1} begun")
}

test "a linked box stays off a shelf of forty begun ones until it's played" {
  set_time_limit(120s)
  tab = tab_on_a_linked_box()
  before = tab.stored(:unsent, "shelf")
  tab.click("Another box")
  expect tab.texts(css("dialog .dropped"))
    == ["The shelf is full, so a new box takes the place of Apprentice box No. 40."]
  for control in ["Start this box over", "Start over"] { tab.click(control) }
  tab.reload()
  tab.click("Another box")
  expect rows(tab) == begun_rows(40) and tab.stored(:unsent, "shelf") == before

  for control in ["Close", "Pull the drawer", "Another box"] { tab.click(control) }
  expect rows(tab) == ["Master box No. 7 begun"] + begun_rows(39)
}

test "a linked box takes an untouched one's place as soon as the workshop opens" {
  set_time_limit(120s)
  tab = tab_on_a_linked_box(untouched: 20)
  tab.click("Another box")
  expect rows(tab)
    == ["Master box No. 7 untouched"] + begun_rows(40).filter(row => not row.contains("No. 20 "))
}

test "an untouched linked box costs no game whatever is pressed, and an order costs just one" {
  set_time_limit(120s)
  tab = tab_on_a_linked_box()
  for control in ["Start here", "Chalk the bars", "Another box", "Close", "Another box"] {
    tab.click(control)
  }

  expect rows(tab) == begun_rows(40)
  if each(false, true) {
    tab.click(css("dialog li:first-child button"))
    tab.click("Another box")
    expect rows(tab) == begun_rows(40)
  } else {
    for control in ["New journeyman box", "Another box"] { tab.click(control) }
    expect rows(tab) == ["{title(tab)} untouched"] + begun_rows(39)
  }
}

test "a pencil mark puts a linked box on the shelf, and it's next to go once that's rubbed out" {
  set_time_limit(120s)
  tab = tab_on_a_linked_box()
  for control in ["Top left: blank", "Another box"] { tab.click(control) }
  expect rows(tab) == ["Master box No. 7 begun"] + begun_rows(39)

  for control in [
    "Close",
    "Top left: notch, suspected",
    "Top left: wood, suspected",
    "Another box",
  ] {
    tab.click(control)
  }

  expect rows(tab) == ["Master box No. 7 untouched"] + begun_rows(39)
  expect tab.texts(css("dialog .dropped"))
    == ["The shelf is full, so a new box takes the place of Master box No. 7."]
}

test "a box that's started over stays on a full shelf, and is next to go" {
  set_time_limit(120s)
  tab = tab_on_a_linked_box(code: "apprentice-20")
  for control in ["Another box", "Start this box over", "Start over", "Another box"] {
    tab.click(control)
  }

  others = begun_rows(40).filter(row => not row.contains("No. 20 "))
  expect rows(tab) == ["Apprentice box No. 20 untouched"] + others
  expect tab.texts(css("dialog .dropped"))
    == ["The shelf is full, so a new box takes the place of Apprentice box No. 20."]
}
