import test_tabs { css, open_tab }
import ../test_helpers/reading { first_answer, first_pattern, player_part, tenant_part }

with test_tabs

const silence = "-".repeat(32)

test "a groove replaces the pattern, and Undo and Redo go between the two" {
  tab = open_tab("/")
  expect tab.is_disabled("Undo") and tab.is_disabled("Redo")
  tab.click("Grooves")
  tab.click("Tresillo")
  expect player_part(tab) == "B--b--S---------B--b--S-----s-s-"
  answer = tenant_part(tab)
  tab.click("Undo")
  expect player_part(tab) == first_pattern and tenant_part(tab) == first_answer
  tab.click("Redo")
  expect tenant_part(tab) == answer
}

test "after Clear the tenant is silent, until there's one stroke to borrow" {
  tab = open_tab("/")
  tab.click("Clear")
  expect player_part(tab) == silence and tenant_part(tab) == silence
  expect tab.is_visible("Nothing, for now.") and tab.is_disabled("Clear")
  tab.click("Slap on bar 1, beat 2")
  expect tab.count(css(".knock.slap")) > 0 and tab.count(css(".knock.bass")) == 0
}

test "Clear asks before it lets pins go, and Undo brings them back" {
  tab = open_tab("/")
  tab.click("Pin A quoted, on bar 1, beat 2")
  tab.click("Pin C shifted, on bar 1, beat 4e")
  tab.click("Clear")
  expect player_part(tab) == first_pattern
  tab.click("Unpin 2 replies and go ahead")
  expect tenant_part(tab) == silence
  tab.click("Undo")
  expect tab.count(css(".answer[aria-pressed=true]")) == 2
}

test "a whole turn of a dial is one step to undo" {
  tab = open_tab("/")
  for setting in ["7", "6", "5"] { tab.type("Talkativeness", setting) }
  for setting in ["6", "7"] { tab.type("Syncopation", setting) }
  tab.click("Undo")
  expect (tab.value("Talkativeness"), tab.value("Syncopation")) == ("5", "5")
  tab.type("Syncopation", "9")
  tab.click("Undo")
  expect (tab.value("Talkativeness"), tab.value("Syncopation")) == ("5", "5")
  tab.click("Undo")
  expect tenant_part(tab) == first_answer and tab.is_disabled("Undo")
}
