import json
import test_tabs { css, open_tab, role, wait }
import ../test_helpers/controls { press_all }
import ../test_helpers/reading {
  earlier_duets, first_pattern, is_still_pinned, player_part, reply_b, tenant_part,
}
import ../test_helpers/seeding { open_with_two_slots }

with test_tabs

const link = "/#B-s-----------------------------.120.4.9.0.p0_3_5_8_0"

test "just opening a link doesn't replace the player's own work" {
  tab = open_tab("/")
  tab.click("Bass on bar 2, beat 3")
  own = player_part(tab)
  tab.visit(link)
  expect tenant_part(tab) == "-----B-s" + "-".repeat(24) and tab.value("Syncopation") == "9"
  if each(true, false) { tab.click("Undo") } else { tab.visit("/") }
  expect player_part(tab) == own and tab.value("Tempo") == "88"
}

test "an edit to a linked duet outlasts a reload" {
  tab = open_tab(link)
  tab.click("Bass on bar 1, beat 2")
  tab.reload()
  expect player_part(tab) == "B-s-b" + "-".repeat(27)
}

test "two tabs build on each other's changes, and on each other's pins" {
  set_time_limit(120s)
  (one, other) = (open_tab("/"), open_tab("/"))
  one.click("Pin B shifted, on bar 2, beat 2&")
  other.click("Bass on bar 1, beat 2")
  one.click("Bass on bar 1, beat 2e")
  expect player_part(other)[4..6] == "bb" and other.count(css(".answer[aria-pressed=true]")) == 1
}

test "edits still work when nothing can be saved" {
  tab = open_tab("/")
  tab.click("Bass on bar 2, beat 3")
  tab.visit(link)
  tab.set_storage_full(true)
  tab.click("Bass on bar 1, beat 2")
  expect player_part(tab) == "B-s-b" + "-".repeat(27)
}

const second_link = "/#B-b-----------------------------.130.0.5.0"

test "slowing down a friend's duet doesn't lose the player's own" {
  tab = open_tab("/")
  tab.click(reply_b)
  tab.click("Ask again")
  own = (player_part(tab), tenant_part(tab))
  tab.visit(link)
  expect earlier_duets(tab) == []
  tab.type("Tempo", "70")
  expect tab.has_text(css(".toast"), "Your earlier duet is kept under Grooves.")

  tab.reload()
  expect tab.value("Tempo") == "70"
  press_all(tab, ["Grooves", "Earlier duet 1, at 88 bpm"])
  expect (player_part(tab), tenant_part(tab)) == own and is_still_pinned(tab)
}

test "an earlier duet that's changed trades places with the saved one" {
  tab = open_tab("/")
  for (address, tempo) in [("/", "60"), (link, "70"), (second_link, "80")] {
    tab.visit(address)
    tab.type("Tempo", tempo)
  }

  press_all(tab, ["Grooves", "Earlier duet 1, at 60 bpm"])
  expect earlier_duets(tab) == ["Earlier duet 1, at 60 bpm", "Earlier duet 2, at 70 bpm"]
  for tempo in ["61", "62"] { tab.type("Tempo", tempo) }
  for key in ["ctrl+z", "ctrl+shift+z"] { tab.press(key) }
  tab.reload()
  expect player_part(tab) == first_pattern and tab.value("Tempo") == "62"
  expect earlier_duets(tab) == ["Earlier duet 1, at 70 bpm", "Earlier duet 2, at 80 bpm"]
}

test "a duet whose entry was deleted is saved as a new one, and keeps the one that it displaces" {
  set_time_limit(120s)
  tab = open_tab("/")
  tab.type("Tempo", "60")
  tab.visit("/#B-s-----------------------------.120.4.9.0.0_3_5_8_0")
  tab.type("Tempo", "70")
  press_all(tab, ["Grooves", "Earlier duet 1, at 60 bpm"])
  press_all(tab, ["Grooves", "Delete earlier duet 1", "Delete"])
  expect earlier_duets(tab) == []

  wait(10s)
  expect tab.count(css(".toast")) == 0
  tab.type("Tempo", "61")
  expect tab.has_text(css(".toast"), "Your earlier duet is kept under Grooves.")
  tab.reload()
  expect player_part(tab) == first_pattern and tab.value("Tempo") == "61"
  expect earlier_duets(tab) == ["Earlier duet 1, at 70 bpm"]
}

test "the player's own duet is still kept if the storage was full at first" {
  tab = open_tab("/")
  tab.type("Tempo", "60")
  tab.visit(link)
  tab.set_storage_full(true)
  tab.type("Tempo", "70")
  expect tab.has_text(role(:alert), "couldn't be saved")
  tab.set_storage_full(false)
  tab.type("Tempo", "71")
  tab.reload()
  expect tab.value("Tempo") == "71" and earlier_duets(tab) == ["Earlier duet 1, at 60 bpm"]
}

test "a save that can't be read is kept, for a version of the page that can" {
  tab = open_with_two_slots(latest: "nonsense")
  tab.type("Tempo", "60")
  expect json.decode<ArchiveJson>(tab.stored(:unsent, "saves") else "").earlier == ["nonsense"]
  expect earlier_duets(tab) == []
}

test "deleting an entry changes nothing else in the saves, even one that can't be read" {
  at_60 = `"S-------------------------------.60.0.5.0",`
  written = `{"latest":"B-s-----------------------------.70.0.5.0","earlier":["nonsense",`
    + at_60
    + `"b-------------------------------.80.0.5.0"],"inherited":[],`
    + `"latest_id":3,"earlier_ids":[0,1,2],"next_id":4}`
  tab = open_tab("/")
  tab.store(:unsent, "saves", written)
  tab.reload()
  expect tab.value("Tempo") == "70"
  expect earlier_duets(tab) == ["Earlier duet 1, at 60 bpm", "Earlier duet 2, at 80 bpm"]

  press_all(tab, ["Grooves", "Delete earlier duet 1", "Delete"])
  expect tab.stored(:unsent, "saves") == written.replace(at_60, "").replace("[0,1,2]", "[0,2]")
}

test "a duet that Undo comes back to is still the one that's listed, even after a reload" {
  tab = open_tab("/")
  tab.type("Tempo", "60")
  tab.visit(link)
  tab.type("Tempo", "70")
  for _ in 0..2 { tab.press("ctrl+z") }
  expect earlier_duets(tab) == ["Earlier duet 1, at 60 bpm", "Earlier duet 2, at 120 bpm"]
  if each(false, true) { tab.reload() }
  tab.type("Tempo", "61")
  expect earlier_duets(tab) == ["Earlier duet 1, at 120 bpm"]
}
