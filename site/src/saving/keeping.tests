import json
import test_tabs { BrowserTab, css, open_blank_tab, open_tab, role, wait }
import ../reading {
  earlier_duets, first_answer, first_pattern, is_still_pinned, player_part, reply_b, tenant_part,
}

with test_tabs

const link = "/#B-s-----------------------------.120.4.9.0.p0_3_5_8_0"

test "a reload, and a friend with the link, get the same duet" {
  set_time_limit(120s)
  tab = open_tab("/")
  tab.click("Pin A quoted, on bar 1, beat 2")
  tab.click("Bass on bar 2, beat 3")
  tab.click("Ask again")
  tab.type("Tempo", "70")
  parts = (player_part(tab), tenant_part(tab))
  tab.click("Copy a link")
  code = tab.copied()?.cut('#').1 else panic("no link was copied")
  friend = open_tab("/#{code}", browser: "friend")
  tab.reload()
  for page in [tab, friend] {
    expect (player_part(page), tenant_part(page)) == parts
    expect page.value("Tempo") == "70" and page.count(css(".answer[aria-pressed=true]")) == 1
  }
}

test "just opening a link doesn't replace the player's own work" {
  tab = open_tab("/")
  tab.click("Bass on bar 2, beat 3")
  own = player_part(tab)
  tab.visit(link)
  expect tenant_part(tab) == "-----B-s" + "-".repeat(24) and tab.value("Syncopation") == "9"
  if each(true, false) { tab.click("Undo") } else { tab.visit("/") }
  expect player_part(tab) == own and tab.value("Tempo") == "88"
}

test "an edit to a linked duet outlasts a reload" {
  tab = open_tab(link)
  tab.click("Bass on bar 1, beat 2")
  tab.reload()
  expect player_part(tab) == "B-s-b" + "-".repeat(27)
}

test "a damaged link or save leaves a page that works" {
  tab = open_blank_tab()
  tab.store(:local, "piece", `"nonsense"`)
  tab.visit(link[..30])
  expect player_part(tab) == first_pattern and tab.has_text(css(".toast"), "That link is damaged")
}

test "two tabs build on each other's changes, and on each other's pins" {
  set_time_limit(120s)
  (one, other) = (open_tab("/"), open_tab("/"))
  one.click("Pin B shifted, on bar 2, beat 2&")
  other.click("Bass on bar 1, beat 2")
  one.click("Bass on bar 1, beat 2e")
  expect player_part(other)[4..6] == "bb" and other.count(css(".answer[aria-pressed=true]")) == 1
}

test "edits still work when nothing can be saved" {
  tab = open_tab("/")
  tab.click("Bass on bar 2, beat 3")
  tab.visit(link)
  tab.set_storage_full(true)
  tab.click("Bass on bar 1, beat 2")
  expect player_part(tab) == "B-s-b" + "-".repeat(27)
}

test "a link whose figure is too long isn't opened" {
  tab = open_tab("/#b-s-b-s-b-s-b-s-----------------.88.8.5.0.0_15_16_31_0")
  expect player_part(tab) == first_pattern and tab.has_text(css(".toast"), "That link is damaged")
}

const second_link = "/#B-b-----------------------------.130.0.5.0"

fn choose(tab: BrowserTab, title: Str) {
  for button in ["Grooves", title] { tab.press_in(button, "enter") }
}

test "slowing down a friend's duet doesn't lose the player's own" {
  tab = open_tab("/")
  tab.click(reply_b)
  tab.click("Ask again")
  own = (player_part(tab), tenant_part(tab))
  tab.visit(link)
  expect earlier_duets(tab) == []
  tab.type("Tempo", "70")
  expect tab.has_text(css(".toast"), "Your earlier duet is kept under Grooves.")

  tab.reload()
  expect tab.value("Tempo") == "70"
  choose(tab, "Earlier duet 1, at 88 bpm")
  expect (player_part(tab), tenant_part(tab)) == own and is_still_pinned(tab)
}

test "an earlier duet that's changed trades places with the saved one" {
  tab = open_tab("/")
  for (address, tempo) in [("/", "60"), (link, "70"), (second_link, "80")] {
    tab.visit(address)
    tab.type("Tempo", tempo)
  }

  choose(tab, "Earlier duet 1, at 60 bpm")
  expect earlier_duets(tab) == ["Earlier duet 1, at 60 bpm", "Earlier duet 2, at 70 bpm"]
  for tempo in ["61", "62"] { tab.type("Tempo", tempo) }
  for key in ["ctrl+z", "ctrl+shift+z"] { tab.press(key) }
  tab.reload()
  expect player_part(tab) == first_pattern and tab.value("Tempo") == "62"
  expect earlier_duets(tab) == ["Earlier duet 1, at 70 bpm", "Earlier duet 2, at 80 bpm"]
}

test "a duet whose entry was deleted is saved as a new one, and keeps the one that it displaces" {
  set_time_limit(120s)
  tab = open_tab("/")
  tab.type("Tempo", "60")
  tab.visit("/#B-s-----------------------------.120.4.9.0.0_3_5_8_0")
  tab.type("Tempo", "70")
  choose(tab, "Earlier duet 1, at 60 bpm")
  choose(tab, "Delete earlier duet 1")
  tab.press_in("Delete", "enter")
  expect earlier_duets(tab) == []

  wait(10s)
  expect tab.count(css(".toast")) == 0
  tab.type("Tempo", "61")
  expect tab.has_text(css(".toast"), "Your earlier duet is kept under Grooves.")
  tab.reload()
  expect player_part(tab) == first_pattern and tab.value("Tempo") == "61"
  expect earlier_duets(tab) == ["Earlier duet 1, at 70 bpm"]
}

test "the player's own duet is still kept if the storage was full at first" {
  tab = open_tab("/")
  tab.type("Tempo", "60")
  tab.visit(link)
  tab.set_storage_full(true)
  tab.type("Tempo", "70")
  expect tab.has_text(role(:alert), "couldn't be saved")
  tab.set_storage_full(false)
  tab.type("Tempo", "71")
  tab.reload()
  expect tab.value("Tempo") == "71" and earlier_duets(tab) == ["Earlier duet 1, at 60 bpm"]
}

test "a save that can't be read is kept, for a version of the page that can" {
  tab = open_blank_tab()
  tab.store(:local, "piece", `"nonsense"`)
  tab.visit("/")
  tab.type("Tempo", "60")
  expect json.decode<ArchiveJson>(tab.stored(:unsent, "saves") else "").earlier == ["nonsense"]
  expect earlier_duets(tab) == []
}

test "deleting an entry changes nothing else in the saves, even one that can't be read" {
  at_60 = `"S-------------------------------.60.0.5.0",`
  written = `{"latest":"B-s-----------------------------.70.0.5.0","earlier":["nonsense",`
    + at_60
    + `"b-------------------------------.80.0.5.0"],"inherited":[],`
    + `"latest_id":3,"earlier_ids":[0,1,2],"next_id":4}`
  tab = open_tab("/")
  tab.store(:unsent, "saves", written)
  tab.reload()
  expect tab.value("Tempo") == "70"
  expect earlier_duets(tab) == ["Earlier duet 1, at 60 bpm", "Earlier duet 2, at 80 bpm"]

  choose(tab, "Delete earlier duet 1")
  tab.press_in("Delete", "enter")
  expect tab.stored(:unsent, "saves") == written.replace(at_60, "").replace("[0,1,2]", "[0,2]")
}

test "a copied link opens its duet when it's whole, and is refused wherever it's cut" {
  set_time_limit(180s)
  tab = open_tab("/")
  tab.press_in("Pin C shifted, on bar 1, beat 4e", "enter")
  tab.press_in("Copy a link", "enter")
  whole = tab.copied()?.cut('#').1 else panic("no link was copied")

  friend = open_tab("/", browser: "friend")
  friend.type("Tempo", "60")
  for size in reverse 1..whole.size {
    friend.visit("/#{whole[..size]}")
    expect friend.count(css(".toast"), showing: "That link is damaged") == 1
    expect friend.value("Tempo") == "60"
    friend.press_in(css(".toast button"), "enter")
    expect friend.count(css(".toast")) == 0
  }

  friend.reload()
  expect friend.value("Tempo") == "60" and earlier_duets(friend) == []
  friend.visit("/#{whole}")
  expect tenant_part(friend) == first_answer and friend.value("Tempo") == "88"
  expect friend.texts(css(".answer[aria-pressed=true]")) == ["C shifted"]
}

test "an earlier duet's link in the address bar is refused once it's cut" {
  tab = open_tab("/")
  tab.type("Tempo", "60")
  tab.visit(link)
  tab.type("Tempo", "70")
  choose(tab, "Earlier duet 1, at 60 bpm")
  address = tab.address()
  expect open_tab(address, browser: "friend").value("Tempo") == "60"
  other = open_tab(address.cut_last('.').0, browser: "other")
  expect other.value("Tempo") == "88" and other.has_text(css(".toast"), "That link is damaged")
}

// A duet at 100 bpm and two earlier ones, as the page saved them before it had its present slot.
fn open_with_older_saves() -> BrowserTab {
  tab = open_blank_tab()
  tab.store(:local, "piece", json.encode(older_code("S", 100)))
  tab.store(
    :local,
    "shelf",
    "\{\"codes\":{json.encode([older_code("B", 60), older_code("s", 70)])}}",
  )

  tab.visit("/")
  tab
}

fn older_code(stroke: Str, tempo: Int) -> Text { "{stroke}{"-".repeat(31)}.{tempo}.0.5.0" }

const older_titles: List<Text> = ["Earlier duet 1, at 60 bpm", "Earlier duet 2, at 70 bpm"]

test "the older page's saves are all there, and don't come back once they're changed" {
  set_time_limit(120s)
  tab = open_with_older_saves()
  expect tab.value("Tempo") == "100" and earlier_duets(tab) == older_titles
  expect tab.stored(:unsent, "saves") is none
  tab.type("Tempo", "101")
  tab.reload()
  expect tab.value("Tempo") == "101" and earlier_duets(tab) == older_titles

  choose(tab, "Earlier duet 1, at 60 bpm")
  tab.type("Tempo", "61")
  tab.reload()
  expect earlier_duets(tab) == ["Earlier duet 1, at 70 bpm", "Earlier duet 2, at 101 bpm"]
}

test "what a tab that's still on the older page saves is listed, and displaces nothing" {
  set_time_limit(120s)
  tab = open_with_older_saves()
  tab.type("Tempo", "101")
  for tempo in [110, 111] {
    tab.store(:local, "piece", json.encode(older_code("S", tempo)))
  }

  titles = older_titles + ["Earlier duet 3, at 111 bpm"]
  expect tab.value("Tempo") == "101" and earlier_duets(tab) == titles
  tab.type("Tempo", "102")
  tab.reload()
  expect tab.value("Tempo") == "102" and earlier_duets(tab) == titles
}

const my_pattern = "B-ss--s-B--bS---B-ss--------S-s-"
const friends_pattern = "B-ss--s-B--bS---B-ssb-------S-s-"
const friends_bass = "Bass on bar 2, beat 2"
const friends_link = "/#n83.{friends_pattern}.88.8.5.73.16_20_24_28_16.28_31_13_16_28.0_4_7_11_0"

fn write_my_duet() -> BrowserTab {
  tab = open_tab("/")
  tab.press_in("Slap on bar 1, beat 2&", "enter")
  tab
}

test "my duet is kept though a friend's is the same as it for a moment" {
  set_time_limit(120s)
  tab = write_my_duet()
  mine = (player_part(tab), tenant_part(tab))
  tab.visit(friends_link)
  tab.press_in(friends_bass, "enter")
  expect (player_part(tab), tenant_part(tab)) == mine and mine.0 == my_pattern
  (reloads, button) = each((false, friends_bass), (false, "Undo"), (true, friends_bass))
  if reloads { tab.reload() }
  tab.press_in(button, "enter")

  tab.reload()
  expect player_part(tab) == friends_pattern
  expect earlier_duets(tab) == ["Earlier duet 1, at 88 bpm"]
  choose(tab, "Earlier duet 1, at 88 bpm")
  expect (player_part(tab), tenant_part(tab)) == mine
}

test "an earlier duet stays listed while another's tempo passes through its own" {
  set_time_limit(120s)
  tab = write_my_duet()
  tab.visit("/#{my_pattern}.92.8.5.73.16_20_24_28_16.28_31_13_16_28.28_31_20_23_28.6_13_9_10_6")
  for _ in 0..5 { tab.press_in("Tempo", "left") }
  tab.reload()
  expect tab.value("Tempo") == "87" and earlier_duets(tab) == ["Earlier duet 1, at 88 bpm"]

  choose(tab, "Earlier duet 1, at 88 bpm")
  tab.press_in(friends_bass, "enter")
  expect earlier_duets(tab) == ["Earlier duet 1, at 87 bpm"]
}

test "a duet that Undo comes back to is still the one that's listed, even after a reload" {
  tab = open_tab("/")
  tab.type("Tempo", "60")
  tab.visit(link)
  tab.type("Tempo", "70")
  for _ in 0..2 { tab.press("ctrl+z") }
  expect earlier_duets(tab) == ["Earlier duet 1, at 60 bpm", "Earlier duet 2, at 120 bpm"]
  if each(false, true) { tab.reload() }
  tab.type("Tempo", "61")
  expect earlier_duets(tab) == ["Earlier duet 1, at 120 bpm"]
}

// The page saved like this before duets had ids, and a tab that's still running it does so now.
fn store_without_ids(tab: BrowserTab, latest: Int, earlier: [Int]) {
  codes = json.encode(earlier.map(tempo => older_code("B", tempo)))
  code = json.encode(older_code("B", latest))
  tab.store(:unsent, "saves", "\{\"latest\":{code},\"earlier\":{codes},\"inherited\":[]}")
}

test "saves that have no ids are all there, and each is a duet of its own" {
  tab = open_tab("/")
  tab.type("Tempo", "100")
  store_without_ids(tab, 60, [60, 70])
  if each(false, true) { tab.reload() }
  expect tab.value("Tempo") == "60" and earlier_duets(tab) == older_titles
  tab.type("Tempo", "61")
  tab.reload()
  expect tab.value("Tempo") == "61" and earlier_duets(tab) == older_titles
}

test "two tabs that delete the same entry leave the one that's identical to it" {
  tabs = [open_tab("/"), open_tab("/")]
  store_without_ids(tabs[0], 100, [60, 70, 60])
  for tab in tabs {
    tab.reload()
    choose(tab, "Delete earlier duet 3")
  }

  for tab in tabs { tab.press_in("Delete", "enter") }
  expect earlier_duets(tabs[0]) == older_titles
}
