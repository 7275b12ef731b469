import test_tabs { BrowserTab, css }
import ./player { open_quietly }

with test_tabs

fn squares(tab: BrowserTab) -> List<Text> {
  labels = List.filled_by(9, i => tab.name_of(css(".close-up button:nth-of-type({i + 1})")))
  labels.filter(label => not label.ends_with("blank"))
}

// Whether the plan has this kind of mark at a point on a bar's strip.
fn has_mark(tab: BrowserTab, bar: Str, point: Str, kind: Str) -> Bool {
  tab.count(css(".plan [data-bar='{bar}'] [transform='translate({point})'] > {kind}")) == 1
}

test "the sheet starts blank, and a knock inks the wood and the notch beside it" {
  tab = open_quietly("/")
  expect tab.count(css(".plan .ink")) == 0 and tab.count(css(".plan .suspected")) == 0

  tab.click("Push bar F left")
  expect tab.value("Crossing") == "F3"
  expect squares(tab) == ["Bottom center: wood, felt", "Bottom right: notch, felt"]
  expect tab.is_disabled("Bottom center: wood, felt")
  expect tab.name_of(css("[aria-current=location]")) == "Bottom right: notch, felt"

  // The middle of F3 is at (-37, 185).
  expect tab.count(css(".plan .ink")) == 2 and tab.count(css(".plan .suspected")) == 1
  expect has_mark(tab, "3", "-37 201", ".ink.wood") and has_mark(tab, "3", "-21 201", ".ink.notch")
}

test "the pencil goes from notch to wood to blank, on the chosen crossing only" {
  tab = open_quietly("/")
  tab.click(css("[data-crossing=B5]"))
  tab.click("Top left: blank")
  expect has_mark(tab, "5", "95 -127", ".pencil.notch")

  tab.type("Crossing", "E2")
  expect squares(tab).is_empty()
  tab.type("Crossing", "B5")
  tab.click("Top left: notch, suspected")
  expect has_mark(tab, "5", "95 -127", ".pencil.wood")
  tab.click("Top left: wood, suspected")
  expect tab.count(css(".plan .pencil")) == 0
}

test "ink goes over a wrong guess" {
  tab = open_quietly("/")
  tab.type("Crossing", "F3")
  tab.click("Bottom center: blank")
  tab.click("Push bar F left")
  expect squares(tab) == ["Bottom center: wood, felt", "Bottom right: notch, felt"]
}

test "with the ink off, the player marks a knock by hand" {
  tab = open_quietly("/")
  tab.click("Ink what I've felt")
  tab.click("Push bar F left")
  expect squares(tab).is_empty()
  tab.click(css(".close-up .knocked"))
  tab.click(css(".close-up .knocked"))
  expect squares(tab) == ["Bottom center: wood, suspected"]
}

test "the tracing can be laid on the lid, and stays there after a reload" {
  tab = open_quietly("/")
  tab.click("Push bar F left")
  expect tab.count(css(".box .ink")) == 0
  tab.click("Lay the tracing on the lid")
  expect tab.count(css(".box .ink")) == 2
  tab.reload()
  expect tab.count(css(".box .tracing")) == 1
}

test "the tooth is drawn in the square that it's in, on the plan and in the close-up" {
  set_time_limit(120s)
  tab = open_quietly("/")
  tab.set_reduced_motion(true)
  tab.click("Push bar F left")
  for (tooth, notch, wood) in [
    (".plan .suspected", ".plan .notch", ".plan .wood"),
    (".close-up circle", ".close-up .notch", ".close-up .wood"),
  ] {
    bounds = tab.bounding_box(css(tooth))
    expect bounds.overlaps(tab.bounding_box(css(notch)))
    expect not bounds.overlaps(tab.bounding_box(css(wood)))
  }
}

test "after a reload the close-up is where the latest tooth met wood, whatever was chosen" {
  tab = open_quietly("/")
  player.play(tab, "F left, 3 down")
  tab.click("Pull the drawer")
  expect tab.name_of(css(".close-up")) == "Close-up of E3"
  tab.type("Crossing", "B5")
  expect tab.name_of(css(".close-up")) == "Close-up of B5"

  tab.reload()
  expect tab.name_of(css(".close-up")) == "Close-up of E3" and tab.value("Crossing") == "E3"
  expect player.report(tab) == "The drawer is held fast. Bar F trembles."
  expect player.tally(tab) == "0 steps · 3 knocks"
}
