// Storage that fails, and old saves. notices.tests has the cases for damage.
import test_tabs { TabStorageArea, css, open_tab }
import ./player { is_as_begun, open_quietly, open_the_box, report, tally }

with test_tabs

test "the box can be played if the shelf is unreadable, or can't be saved" {
  tab = open_tab("/")
  tab.store(each(TabStorageArea.local, TabStorageArea.unsent), "shelf", "sawdust")
  tab.reload()
  tab.set_storage_full(true)
  open_the_box(tab)
  expect report(tab) == "The drawer slides open."
}

// Apprentice box No. 1 as `begun_tab` leaves it, and another box.
const earlier_shelf = `{"works":[{"design":{"grade":"apprentice","number":1},`
  + `"deeds":[{"push":{"bar":11,"way":"forth"}},{"push":{"bar":5,"way":"back"}}],`
  + `"guesses":[{"square":{"crossing":{"lettered":5,"numbered":8},"column":0,"row":2},`
  + `"mark":"notch"}],"hints_taken":0,"is_opened":false},`
  + `{"design":{"grade":"master","number":7},"deeds":["pull"],"guesses":[],`
  + `"hints_taken":0,"is_opened":false}]}`

test "a shelf that an earlier version saved is carried on, and left for it to read" {
  tab = open_quietly("/")
  tab.store(:local, "shelf", earlier_shelf)
  if each(false, true) { tab.reload() }
  expect is_as_begun(tab)

  tab.click("Push bar 1 up")
  tab.reload()
  expect tally(tab) == "2 steps · 1 knock"
  tab.click("Another box")
  expect tab.texts(css("dialog li span")) == ["Apprentice box No. 1", "Master box No. 7"]
  expect tab.stored(:local, "shelf") == earlier_shelf
}
