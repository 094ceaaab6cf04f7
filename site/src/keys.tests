import test_tabs { css, open_tab, wait }
import ./listening { FakeSpeaker, heard }
import ./reading { first_answer, first_pattern, player_part, tenant_part }
import ./sound/speaker { Speaker }

with test_tabs, Speaker = FakeSpeaker {}

test "F and J play the drum, once for each press" {
  tab = open_tab("/")
  tab.key_down("f")
  tab.key_repeat("f")
  tab.key_up("f")
  tab.press("j")
  expect heard().map(note => "{note.cut(' ').0}") == ["bass!", "slap!"]
}

test "Space starts the music after a click on a cell, and leaves the cell alone" {
  tab = open_tab("/")
  tab.click("Bass on bar 1, beat 2")
  tab.press("space")
  expect tab.is_visible("Stop") and player_part(tab)[4] == 'b'
  tab.press("ctrl+z")
  expect player_part(tab) == first_pattern
}

test "Space presses an ordinary button, and a menu keeps its letters" {
  tab = open_tab("/")
  tab.press_in("Ask again", "space")
  expect tenant_part(tab) != first_answer
  tab.click("Grooves")
  tab.press("r")
  wait(1s)
  expect tab.is_focused("Rumba") and heard().is_empty()
}

test "the help gives the tenant's rules and the keys" {
  tab = open_tab("/")
  tab.click("How it works")
  expect tab.count(css("dialog ol li")) == 4 and tab.has_text(css("dialog"), "Play or stop")
  tab.click("Close")
  expect tab.count(css("dialog")) == 0
}

test "the help explains practice" {
  tab = open_tab("/")
  tab.click("How it works")
  for words in ["a part, a stretch and a speed", "within 50 ms", "Work up", "Practice or stop"] {
    expect tab.has_text(css("dialog"), words)
  }
}
