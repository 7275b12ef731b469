import test_tabs { BrowserTab, TabStorageArea, css, wait }
import ./player { open_quietly, open_with, tally, title }

with test_tabs

const lost_work = "Some saved work couldn't be read."
const bad_link = "That link doesn't name a box."

// There's no bar 99.
const damaged_shelf = `{"works":[{"design":{"grade":"apprentice","number":1},`
  + `"deeds":[{"push":{"bar":11,"way":"forth"}},{"push":{"bar":6,"way":"back"}}]},`
  + `{"design":{"grade":"journeyman","number":12},"deeds":[{"push":{"bar":99,"way":"back"}}]},`
  + `{"design":{"grade":"master","number":7},"deeds":["pull"]}]}`

fn notices(tab: BrowserTab) -> List<Text> { tab.texts(css(".notice")) }

test "a damaged entry is reported, and the others are kept" {
  area = each(TabStorageArea.unsent, TabStorageArea.local)
  tab = open_with(damaged_shelf, area: area)
  wait(1m)
  expect tally(tab) == "2 steps · 0 knocks" and notices(tab) == [lost_work]
  expect tab.stored(area, "shelf") == damaged_shelf

  tab.click("Push bar 2 up")
  expect notices(tab).is_empty()
  tab.reload()
  expect tally(tab) == "3 steps · 0 knocks" and notices(tab).is_empty()
  tab.click("Another box")
  expect tab.texts(css("dialog li span")) == ["Apprentice box No. 1", "Master box No. 7"]
  expect tab.texts(css("dialog li small")) == ["begun", "begun"]
}

test "a shelf that can't be read at all is reported, and gives a fresh box" {
  area = each(TabStorageArea.unsent, TabStorageArea.local)
  tab = open_with("sawdust", area: area)
  expect title(tab) == "Apprentice box No. 1" and tally(tab) == "0 steps · 0 knocks"
  expect notices(tab) == [lost_work] and tab.stored(area, "shelf") == "sawdust"

  tab.click("Pull the drawer")
  tab.reload()
  expect notices(tab).is_empty()
}

test "the notice stays through all but a push, a pull or a change of box" {
  set_time_limit(120s)
  tab = open_with(damaged_shelf)
  for control in [
    "Hint",
    "Top left: blank",
    "Sound",
    "Sound",
    "Another box",
    css("dialog li:first-child button"),
  ] {
    tab.click(control)
    expect notices(tab) == [lost_work]
  }

  if each(false, true) {
    tab.click(each("Push bar A left", "Pull the drawer", "Step back"))
  } else {
    tab.click("Another box")
    tab.click(each("New apprentice box", css("dialog li:last-child button")))
  }

  expect notices(tab).is_empty()
}

test "damage that's done while the page is open is reported before it's written over" {
  tab = open_quietly("/")
  tab.click("Push bar 6 down")
  is_heard = each(true, false)
  tab.store(:unsent, "shelf", each(damaged_shelf, "sawdust"), is_heard: is_heard)
  if not is_heard { tab.click(each("Hint", "Push bar 2 up", "Step back")) }
  expect notices(tab) == [lost_work]
}

test "the notice goes even if nothing can be saved" {
  area = each(TabStorageArea.unsent, TabStorageArea.local)
  tab = open_with(each(damaged_shelf, "sawdust"), area: area)
  tab.set_storage_full(true)
  for control in ["Pull the drawer", "Push bar F left"] {
    tab.click(control)
    expect notices(tab).is_empty()
  }
}

test "a damaged text is set aside when it's written over" {
  (text, key) = each((damaged_shelf, "shelf.replaced"), ("sawdust", "shelf.unread"))
  tab = open_with(text)
  tab.click("Pull the drawer")
  expect tab.stored(:unsent, key) == text
}

test "a link that names no box says so, and gives the first on a first visit" {
  tab = open_quietly(each("/?box=Master-5", "/?box=master-100000"))
  expect title(tab) == "Apprentice box No. 1" and notices(tab) == [bad_link]
  expect tab.stored(:unsent, "shelf") is none

  tab.click("Hint")
  expect notices(tab) == [bad_link]
  tab.click("Push bar 6 down")
  expect notices(tab).is_empty()
}

test "a good link, or none, gives no notice" {
  expect notices(open_quietly(each("/?box=master-5", "/", "/?from=friend"))).is_empty()
}

// The shelf's latest box is Apprentice No. 1, and it's damaged, so that both notices can show.
test "any link gives either the box that it names, or the latest one and a notice" {
  set_time_limit(120s)
  grade = each("apprentice", "Apprentice", "")
  number = each("-2", "-0", "-2x", "")
  tab = open_with(damaged_shelf, address: "/?box={grade}{number}")
  if grade == "apprentice" and number == "-2" {
    expect title(tab) == "Apprentice box No. 2" and notices(tab) == [lost_work]
  } else {
    expect tally(tab) == "2 steps · 0 knocks" and notices(tab) == [lost_work, bad_link]
  }
}

test "a notice outlasts Step back with no step to take, but not a push past the last stop" {
  tab = open_quietly("/?box=oak")
  tab.press("z")
  expect notices(tab) == [bad_link]

  tab.click("Push bar A right")
  expect player.report(tab) == "Bar A is as far right as it goes."
  expect notices(tab).is_empty() and tally(tab) == "0 steps · 0 knocks"
  tab.click("Another box")
  expect tab.texts(css("dialog li")) == ["Apprentice box No. 1 begun"]
}
