import test_tabs { css, open_tab, wait }
import ../sound/speaker { Speaker }
import ../test_helpers/listening { FakeSpeaker, heard }
import ../test_helpers/reading { first_pattern, player_part }

with test_tabs, Speaker = FakeSpeaker {}

test "the drum sounds once for a click, a key or a finger, and writes nothing" {
  tab = open_tab("/")
  tab.click("Thump the bass")
  tab.press_in("Slap the edge", "enter")
  tab.tap("Thump the bass")
  expect heard().map(note => "{note.cut(' ').0}") == ["bass!", "slap!", "bass!"]
  expect player_part(tab) == first_pattern
}

test "each hit shows as a word, which then goes" {
  tab = open_tab("/")
  tab.type("Tempo", "150")
  tab.click("Play")
  wait(520ms)
  expect tab.texts(css(".word")) == ["boom", "tak", "tak", "knock"]
  expect tab.count(css(".box.jolted")) == 1
  tab.click("Stop")
  wait(1s)
  expect tab.count(css(".word")) == 0 and tab.count(css(".box.jolted")) == 0
}

test "the tenant's eyes close when it has nothing to say" {
  tab = open_tab("/")
  expect tab.count(css(".open-eye")) == 2
  tab.type("Talkativeness", "0")
  expect tab.count(css(".closed-eye")) == 2
}
