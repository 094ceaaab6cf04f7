import test_tabs { open_tab, wait }
import ./sound/speaker { Speaker }
import ./test_helpers/listening { FakeSpeaker, heard }
import ./test_helpers/reading { first_answer, first_pattern, player_part, tenant_part }

with test_tabs, Speaker = FakeSpeaker {}

test "F and J play the drum, once for each press" {
  tab = open_tab("/")
  tab.key_down("f")
  tab.key_repeat("f")
  tab.key_up("f")
  tab.press("j")
  expect heard().map(note => "{note.cut(' ').0}") == ["bass!", "slap!"]
}

test "Space starts the music after a click on a cell, and leaves the cell alone" {
  tab = open_tab("/")
  tab.click("Bass on bar 1, beat 2")
  tab.press("space")
  expect tab.is_visible("Stop") and player_part(tab)[4] == 'b'
  tab.press("ctrl+z")
  expect player_part(tab) == first_pattern
}

test "Space presses an ordinary button, and a menu keeps its letters" {
  tab = open_tab("/")
  tab.press_in("Ask again", "space")
  expect tenant_part(tab) != first_answer
  tab.click("Grooves")
  tab.press("r")
  wait(1s)
  expect tab.is_focused("Rumba") and heard().is_empty()
}
