import test_tabs { css }
import ./player { open_quietly }

with test_tabs

test "the help says that some bars may never move" {
  tab = open_quietly("/")
  tab.click("How it works")
  expect tab.has_text(css("dialog"), "Some bars may never move")
}

test "the help explains chalk and pins" {
  tab = open_quietly("/")
  tab.click("How it works")
  expect tab.texts(css("dialog li b")) == ["stopped:", "sure:", "doubtful:", "hopeful:", "untried:"]
  expect tab.count(css("dialog li .chalk")) == 5
  expect tab.has_text(css("dialog"), "the letter of each bar that has trembled at a pull")
  expect tab.has_text(css("dialog"), "Choose a pin, or Start, and the bars walk there")
}
