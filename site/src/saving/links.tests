// Copying a link and opening one. keeping.tests has what a link does to the saves.
import test_tabs { css, open_blank_tab, open_tab }
import ../test_helpers/controls { press_all }
import ../test_helpers/reading {
  earlier_duets, first_answer, first_pattern, player_part, tenant_part,
}

with test_tabs

const link = "/#B-s-----------------------------.120.4.9.0.p0_3_5_8_0"

test "a reload, and a friend with the link, get the same duet" {
  set_time_limit(120s)
  tab = open_tab("/")
  tab.click("Pin A quoted, on bar 1, beat 2")
  tab.click("Bass on bar 2, beat 3")
  tab.click("Ask again")
  tab.type("Tempo", "70")
  parts = (player_part(tab), tenant_part(tab))
  tab.click("Copy a link")
  code = tab.copied()?.cut('#').1 else panic("no link was copied")
  friend = open_tab("/#{code}", browser: "friend")
  tab.reload()
  for page in [tab, friend] {
    expect (player_part(page), tenant_part(page)) == parts
    expect page.value("Tempo") == "70" and page.count(css(".answer[aria-pressed=true]")) == 1
  }
}

test "a damaged link or save leaves a page that works" {
  tab = open_blank_tab()
  tab.store(:local, "piece", `"nonsense"`)
  tab.visit(link[..30])
  expect player_part(tab) == first_pattern and tab.has_text(css(".toast"), "That link is damaged")
}

test "a link whose figure is too long isn't opened" {
  tab = open_tab("/#b-s-b-s-b-s-b-s-----------------.88.8.5.0.0_15_16_31_0")
  expect player_part(tab) == first_pattern and tab.has_text(css(".toast"), "That link is damaged")
}

test "a copied link opens its duet when it's whole, and is refused wherever it's cut" {
  set_time_limit(180s)
  tab = open_tab("/")
  tab.press_in("Pin C shifted, on bar 1, beat 4e", "enter")
  tab.press_in("Copy a link", "enter")
  whole = tab.copied()?.cut('#').1 else panic("no link was copied")

  friend = open_tab("/", browser: "friend")
  friend.type("Tempo", "60")
  for size in reverse 1..whole.size {
    friend.visit("/#{whole[..size]}")
    expect friend.count(css(".toast"), showing: "That link is damaged") == 1
    expect friend.value("Tempo") == "60"
    friend.press_in(css(".toast button"), "enter")
    expect friend.count(css(".toast")) == 0
  }

  friend.reload()
  expect friend.value("Tempo") == "60" and earlier_duets(friend) == []
  friend.visit("/#{whole}")
  expect tenant_part(friend) == first_answer and friend.value("Tempo") == "88"
  expect friend.texts(css(".answer[aria-pressed=true]")) == ["C shifted"]
}

test "an earlier duet's link in the address bar is refused once it's cut" {
  tab = open_tab("/")
  tab.type("Tempo", "60")
  tab.visit(link)
  tab.type("Tempo", "70")
  press_all(tab, ["Grooves", "Earlier duet 1, at 60 bpm"])
  address = tab.address()
  expect open_tab(address, browser: "friend").value("Tempo") == "60"
  other = open_tab(address.cut_last('.').0, browser: "other")
  expect other.value("Tempo") == "88" and other.has_text(css(".toast"), "That link is damaged")
}
