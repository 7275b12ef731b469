import random
import test_tabs { BrowserTab, css, wait }
import ./player { drawn_stops, open_quietly, open_the_box, report }

with test_tabs

// The attempt is one knock, ten steps and a pull.
fn opened_tab() -> BrowserTab {
  tab = open_quietly("/")
  tab.click("Push bar F left")
  expect tab.count(css(".mechanism")) == 0
  open_the_box(tab)
  tab
}

test "the wood clears, and the attempt plays back by itself, knocks and all" {
  tab = opened_tab()
  wait(4100ms)
  expect tab.count(css(".mechanism")) == 1
  expect report(tab) == "Here is the box as you found it."
  wait(700ms)
  expect report(tab) == "Bar F won't go left. Bar 3 trembles."
  expect tab.attribute(css(".trembling:has(.bar-end)"), "data-name") == "3"
  wait(700ms)
  expect report(tab) == "Bar 6 slides down."
  wait(10s)
  expect tab.texts(css(".advice")) == ["Your attempt, seen through the wood: 12 of 12."]
  expect tab.count(css(".drawer.open")) == 1 and tab.is_visible("Play")
}

test "the slider shows the bars as they were, and the replay doesn't take it back" {
  set_time_limit(120s)
  tab = opened_tab()
  tab.type("Replay", "3")
  wait(5s)
  expect drawn_stops(tab) == "221012110222" and tab.count(css(".hook.released")) == 0
  tab.type("Replay", "11")
  expect drawn_stops(tab) == "222020002222" and tab.count(css(".hook.released")) == 1
}

test "the maker's way can be played, paused and taken up again" {
  tab = opened_tab()
  tab.click("The maker's way")
  wait(800ms)
  tab.click("Pause")
  wait(10s)
  expect report(tab) == "Bar 6 slides down."
  tab.click("Play")
  wait(800ms)
  expect tab.texts(css(".advice")) == ["The maker's way, seen through the wood: 2 of 11."]
}

test "the clear box shows every tooth, and its real notches" {
  tab = opened_tab()
  wait(3s)
  expect tab.count(css("[data-tooth] .brass")) == 11
  expect tab.count(css("[data-tooth=F3] .cut")) == 5
  for point in ["-53 169", "-37 169", "-21 169", "-21 185", "-21 201"] {
    expect tab.count(css("[data-bar='3'] [transform='translate({point})'] > .cut")) == 1
  }
}

test "teeth and latch pegs ride on their lettered bars" {
  tab = opened_tab()
  wait(3s)
  expect tab.count(css("[data-bar=F] [transform='translate(-37 185)'] > .brass")) == 1
  expect tab.count(css("[data-bar=F] [transform='translate(-246 185)'] > .brass")) == 1
}

test "a second opening replays the player's own attempt, whichever reel was left on" {
  set_time_limit(120s)
  tab = opened_tab()
  for control in ["The maker's way", "Another box", "Start this box over", "Start over"] {
    tab.click(control)
  }

  open_the_box(tab)
  wait(4100ms)
  expect tab.texts(css(".advice")) == ["Your attempt, seen through the wood: 0 of 11."]
}

test "the replay waits for a player who looks at another tab" {
  tab = opened_tab()
  wait(4100ms)
  tab.hide()
  wait(6s)
  tab.show()
  expect tab.value("Replay") == "1"
  wait(800ms)
  expect tab.value("Replay") == "2"
}

fn position_in_replay(tab: BrowserTab) -> Int {
  tab.value("Replay").to_int() else panic("a slider holds a number")
}

// Bars glide from where they were last drawn. So they'd go through each other if a step came before
// the last scene had been drawn, or had come to rest.
test "a replay only steps on from a scene that has been seen, whatever the player does" {
  set_time_limit(120s)
  tick = 50ms
  tab = opened_tab()
  tab.click("Your attempt")
  var rng = random.new(each(1..=4)), age = 0ms, is_seen = true, steps = 0
  for _ in 0..12 {
    before_turn = position_in_replay(tab)
    turn = rng.below(6)
    is_hidden = turn < 2
    match turn {
      0 | 1 => tab.hide()
      2 => tab.click("Your attempt")
      3 => tab.click("The maker's way")
      4 => tab.click(css("[aria-label=Play], [aria-label=Pause]"))
      else => tab.type("Replay", "{rng.below(12)}")
    }

    var last = position_in_replay(tab)
    if last != before_turn { (age, is_seen) = (0ms, true) }
    for _ in 0..rng.below(40) {
      wait(tick)
      now = position_in_replay(tab)
      if now == last {
        (age, is_seen) = (age + tick, is_seen or not is_hidden)
      } else {
        expect now == last + 1 and is_seen and age >= 150ms
        (last, age, is_seen, steps) = (now, 0ms, not is_hidden, steps + 1)
      }
    }

    if is_hidden {
      tab.show()
      is_seen = true
    }
  }

  expect steps > 0
}

test "a reel's first scene has its full time, whenever the reel is chosen" {
  tab = opened_tab()
  for reel in Reel.all {
    for delay in 0..700 by 100 {
      tab.click("Your attempt")
      wait(1500ms + Duration.from_ms(delay))
      tab.click(reel.title)
      wait(650ms)
      expect position_in_replay(tab) == 0
    }
  }
}
