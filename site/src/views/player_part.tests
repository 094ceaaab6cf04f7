import test_tabs { BrowserTab, css, open_tab }
import ../test_helpers/reading { first_pattern, player_part, tenant_part }

with test_tabs

test "a cell writes a stroke, swaps it and rubs it out" {
  tab = open_tab("/")
  expect player_part(tab) == first_pattern
  tab.click("Bass on bar 2, beat 2&")
  expect player_part(tab) == "B-ss----B--bS---B-ss--b-----S-s-"
  tab.click("Accent on bar 2, beat 2&")
  tab.click("Slap on bar 2, beat 2&")
  expect player_part(tab) == "B-ss----B--bS---B-ss--S-----S-s-"
  tab.click("Slap on bar 2, beat 2&")
  expect player_part(tab) == first_pattern
}

test "the tenant moves off a step that the player accents" {
  tab = open_tab("/")
  step = tenant_part(tab).bytes.find_where(symbol => symbol != '-') else panic("no knocks")
  expect tab.count(css(".lane:first-child .barred")) == 5
  tab.click("Slap on {place_of(step)}")
  tab.click("Accent on {place_of(step)}")
  expect tenant_part(tab)[step] == '-'
  expect tab.count(css(".lane:first-child .barred")) == 6
}

fn has_space(tab: BrowserTab, bar: Str, lines: Str) -> Bool {
  tab.count(css(".{bar} .open-space[style*=' {lines}']")) == 1
}

test "the open spaces are marked, and follow the pattern" {
  tab = open_tab("/")
  expect has_space(tab, "first", "5 / 9") and has_space(tab, "first", "14 / 17")
  expect has_space(tab, "second", "5 / 13") and tab.count(css(".open-space")) == 3
  tab.click("Bass on bar 2, beat 2&")
  expect has_space(tab, "second", "8 / 13") and tab.count(css(".open-space")) == 3
}

test "the arrow keys move among the cells, and over the bar line" {
  tab = open_tab("/")
  tab.press_in("Bass on bar 1, beat 4a", "right")
  expect tab.is_focused("Bass on bar 2, beat 1")
  tab.press("up")
  tab.press("right")
  tab.press("enter")
  expect player_part(tab) == "B-ss----B--bS---Bsss--------S-s-"
  expect tab.count(css(".cell[tabindex='0']")) == 1
}
