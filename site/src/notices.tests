import test_tabs { BrowserTab, TabStorageArea, css, wait }
import ./player { open_quietly, tally, title }

with test_tabs

const lost_work = "Some saved work couldn't be read."

// There's no bar 99.
const damaged_shelf = `{"works":[{"design":{"grade":"apprentice","number":1},`
  + `"deeds":[{"push":{"bar":11,"way":"forth"}},{"push":{"bar":6,"way":"back"}}]},`
  + `{"design":{"grade":"journeyman","number":12},"deeds":[{"push":{"bar":99,"way":"back"}}]},`
  + `{"design":{"grade":"master","number":7},"deeds":["pull"]}]}`

fn notices(tab: BrowserTab) -> List<Text> { tab.texts(css(".notice")) }

fn open_with(area: TabStorageArea, shelf: Str, address: Str = "/") -> BrowserTab {
  tab = open_quietly("/")
  tab.store(area, "shelf", shelf)
  tab.visit(address)
  tab
}

test "a damaged entry is reported, and the others are kept" {
  area = each(TabStorageArea.unsent, TabStorageArea.local)
  tab = open_with(area, damaged_shelf)
  wait(1m)
  expect tally(tab) == "2 steps · 0 knocks" and notices(tab) == [lost_work]
  expect tab.stored(area, "shelf") == damaged_shelf

  tab.click("Push bar 2 up")
  expect notices(tab).is_empty()
  tab.reload()
  expect tally(tab) == "3 steps · 0 knocks" and notices(tab).is_empty()
  tab.click("Another box")
  expect tab.texts(css("dialog li span")) == ["Apprentice box No. 1", "Master box No. 7"]
  expect tab.texts(css("dialog li small")) == ["begun", "begun"]
}

test "a shelf that can't be read at all is reported, and gives a fresh box" {
  area = each(TabStorageArea.unsent, TabStorageArea.local)
  tab = open_with(area, "sawdust")
  expect title(tab) == "Apprentice box No. 1" and tally(tab) == "0 steps · 0 knocks"
  expect notices(tab) == [lost_work] and tab.stored(area, "shelf") == "sawdust"

  tab.click("Pull the drawer")
  tab.reload()
  expect notices(tab).is_empty()
}
