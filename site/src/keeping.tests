import test_tabs { BrowserTab, css, open_blank_tab, open_tab }
import ./reading { first_pattern, player_part, tenant_part }

with test_tabs

const link = "/#B-s-----------------------------.120.4.9.0.p0_3_5_8_0"

test "a reload, and a friend with the link, get the same duet" {
  set_time_limit(120s)
  tab = open_tab("/")
  tab.click("Pin A quoted, on bar 1, beat 2")
  tab.click("Bass on bar 2, beat 3")
  tab.click("Ask again")
  tab.type("Tempo", "70")
  parts = (player_part(tab), tenant_part(tab))
  tab.click("Copy a link")
  code = tab.copied()?.cut('#').1 else panic("no link was copied")
  friend = open_tab("/#{code}", browser: "friend")
  tab.reload()
  for page in [tab, friend] {
    expect (player_part(page), tenant_part(page)) == parts
    expect page.value("Tempo") == "70" and page.count(css(".answer[aria-pressed=true]")) == 1
  }
}

test "just opening a link doesn't replace the player's own work" {
  tab = open_tab("/")
  tab.click("Bass on bar 2, beat 3")
  own = player_part(tab)
  tab.visit(link)
  expect tenant_part(tab) == "-----B-s" + "-".repeat(24) and tab.value("Syncopation") == "9"
  if each(true, false) { tab.click("Undo") } else { tab.visit("/") }
  expect player_part(tab) == own and tab.value("Tempo") == "88"
}

test "an edit to a linked duet outlasts a reload" {
  tab = open_tab(link)
  tab.click("Bass on bar 1, beat 2")
  tab.reload()
  expect player_part(tab) == "B-s-b" + "-".repeat(27)
}

test "a damaged link or save leaves a page that works" {
  tab = open_blank_tab()
  tab.store(:local, "piece", `"nonsense"`)
  tab.visit(link[..30])
  expect player_part(tab) == first_pattern and tab.has_text(css(".toast"), "That link is damaged")
}

test "two tabs build on each other's changes, and on each other's pins" {
  set_time_limit(120s)
  (one, other) = (open_tab("/"), open_tab("/"))
  one.click("Pin B shifted, on bar 2, beat 2&")
  other.click("Bass on bar 1, beat 2")
  one.click("Bass on bar 1, beat 2e")
  expect player_part(other)[4..6] == "bb" and other.count(css(".answer[aria-pressed=true]")) == 1
}

test "edits still work when nothing can be saved" {
  tab = open_tab("/")
  tab.click("Bass on bar 2, beat 3")
  tab.visit(link)
  tab.set_storage_full(true)
  tab.click("Bass on bar 1, beat 2")
  expect player_part(tab) == "B-s-b" + "-".repeat(27)
}

test "a link whose figure is too long isn't opened" {
  tab = open_tab("/#b-s-b-s-b-s-b-s-----------------.88.8.5.0.0_15_16_31_0")
  expect player_part(tab) == first_pattern and tab.has_text(css(".toast"), "That link is damaged")
}

fn is_stored(tab: BrowserTab, text: Str) -> Bool {
  tab.stored_keys(:local).any(key => tab.stored(:local, key)?.contains(text) == true)
}

test "slowing down a friend's duet doesn't lose the player's own" {
  tab = open_tab("/")
  for button in ["Grooves", "Rumba"] { tab.click(button) }
  own = player_part(tab)
  tab.visit(link)
  tab.type("Tempo", "70")
  tab.reload()
  expect tab.value("Tempo") == "70" and is_stored(tab, own)
}
