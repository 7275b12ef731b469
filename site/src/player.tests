// Steps and readings that the page tests share.
import test_tabs { BrowserTab, TabStorageArea, css, open_blank_tab }
import ./bars { Move }
import ./maker { Design }
import ./puzzle { Puzzle }
import ./words

// Only Chromium can make a sound, so most tests turn it off and run in the quicker simulated
// browser.
pub fn open_quietly(address: Str) -> BrowserTab {
  tab = open_blank_tab()
  tab.store(:local, "preferences", `{"has_sound":false}`)
  tab.visit(address)
  tab
}

// Opens the page with this text as its saved shelf.
pub fn open_with(shelf: Str, address: Str = "/", area: TabStorageArea = :unsent) -> BrowserTab {
  tab = open_quietly("/")
  tab.store(area, "shelf", shelf)
  tab.visit(address)
  tab
}

// The first box has a step, a knock and a pencil mark.
pub fn begun_tab() -> BrowserTab {
  tab = open_quietly("/")
  for control in ["Push bar 6 down", "Push bar F left", "Top left: blank"] { tab.click(control) }
  tab
}

pub fn is_as_begun(tab: BrowserTab) -> Bool {
  tally(tab) == "1 step · 1 knock" and tab.is_visible("Top left: notch, suspected")
}

pub fn in_workshop(tab: BrowserTab, control: Str) {
  tab.click("Another box")
  tab.click(control)
}

// A tab that's frozen, or in the back/forward cache, doesn't hear what another one saves. This
// leaves the tab as if another had pressed these controls then. It presses them itself to get their
// save, goes back to the shelf from before, and has the newer one stored without its hearing.
pub fn miss_a_save(tab: BrowserTab, controls: [Str], is_in_workshop: Bool = false) {
  older = tab.stored(:unsent, "shelf")
  for control in controls { tab.click(control) }
  newer = tab.stored(:unsent, "shelf")
  tab.store(:unsent, "shelf", older)
  if is_in_workshop { tab.click("Another box") }
  tab.store(:unsent, "shelf", newer, is_heard: false)
}

pub fn first_puzzle() -> Puzzle { maker.build(Design { grade: :apprentice, number: 1 }) }

pub fn push(tab: BrowserTab, move: Move) {
  tab.click("Push bar {bars.name(move.bar)} {words.direction(move)}")
}

pub fn report(tab: BrowserTab) -> Text { tab.texts(css(".report")).join("") }

pub fn title(tab: BrowserTab) -> Text { tab.texts(css("hgroup p")).join("") }

pub fn tally(tab: BrowserTab) -> Text { tab.texts(css(".tally")).join("") }

// The stop that each bar is drawn at, from A to F and then from 1 to 6.
pub fn drawn_stops(tab: BrowserTab) -> Text {
  var stops = ""
  for bar in 0..bars.bar_count {
    target = css(".box [data-bar='{bars.name(bar)}']:has(.bar-end)")
    style = tab.attribute(target, "style") else panic("a bar has no style")
    for stop, distance in [-16, 0, 16] {
      // The browser leaves out a y of 0.
      offset = if bar < 6 or distance == 0 { "{distance}px" } else { "0px {distance}px" }
      if style == "translate: {offset};" { stops.add("{stop}") }
    }
  }

  stops
}

pub fn open_the_box(tab: BrowserTab) {
  for move in first_puzzle().opening() { push(tab, move) }
  tab.click("Pull the drawer")
}

// Makes pushes that are written as in "6 down, E right".
pub fn play(tab: BrowserTab, pushes: Str) {
  for push in pushes.split(',') { tab.click("Push bar {push.trim()}") }
}

// The list of places, each as in "Pin I 2 steps away".
pub fn places(tab: BrowserTab) -> List<Text> { tab.texts(css(".place")) }

// The chalk on the drawer, as in "B stopped, F sure". A screen reader has to be told the same.
pub fn drawer_chalk(tab: BrowserTab) -> Text {
  var chalked = List<Text>()
  for i, letter in tab.texts(css(".front .latch-chalk text")) {
    mark = css(".latch-chalk:nth-child({i + 1}) .chalk")
    chalked.push("{letter} {tab.attribute(mark, "data-forecast") else "unmarked"}")
  }

  expect tab.count(css(".drawer .chalk")) == chalked.size
  if tab.attribute("Pull the drawer", "aria-describedby") is some(id) {
    expect tab.attribute(css("#{id}"), "aria-label") == chalked.map(it => "Bar {it}").join(", ")
  } else {
    expect chalked.is_empty() and tab.count(css(".front [aria-label]")) == 0
  }

  chalked.join(", ")
}

// The middle of a control, measured in the page, since the control itself is about to move.
pub fn middle_of(tab: BrowserTab, control: Str) -> (F64, F64) {
  bounds = tab.bounding_box(control)
  (bounds.x + bounds.width / 2.0, bounds.y + bounds.height / 2.0)
}

pub fn body() -> Text { css("body") }

pub fn touch_tab() -> BrowserTab {
  tab = open_blank_tab()
  tab.add_touch_screen()
  tab.visit("/")
  tab.tap("Sound")
  tab
}
