// The two old ways of saving still open: the two slots, and saves without ids.
import json
import test_tabs { BrowserTab, open_tab }
import ../test_helpers/controls { press_all }
import ../test_helpers/reading { earlier_duets }
import ../test_helpers/seeding { open_with_two_slots }

with test_tabs

fn code_of(stroke: Str, tempo: Int) -> Text { "{stroke}{"-".repeat(31)}.{tempo}.0.5.0" }

const two_codes: List<Text> = [code_of("B", 60), code_of("s", 70)]
const two_titles: List<Text> = ["Earlier duet 1, at 60 bpm", "Earlier duet 2, at 70 bpm"]

test "the duets in the two slots are all there, and don't come back once they're changed" {
  set_time_limit(120s)
  tab = open_with_two_slots(latest: code_of("S", 100), earlier: two_codes)
  expect tab.value("Tempo") == "100" and earlier_duets(tab) == two_titles
  expect tab.stored(:unsent, "saves") is none
  tab.type("Tempo", "101")
  tab.reload()
  expect tab.value("Tempo") == "101" and earlier_duets(tab) == two_titles

  press_all(tab, ["Grooves", "Earlier duet 1, at 60 bpm"])
  tab.type("Tempo", "61")
  tab.reload()
  expect earlier_duets(tab) == ["Earlier duet 1, at 70 bpm", "Earlier duet 2, at 101 bpm"]
}

test "what a tab goes on saving in the two slots is listed, and displaces nothing" {
  set_time_limit(120s)
  tab = open_with_two_slots(latest: code_of("S", 100), earlier: two_codes)
  tab.type("Tempo", "101")
  for tempo in [110, 111] { tab.store(:local, "piece", json.encode(code_of("S", tempo))) }

  titles = two_titles + ["Earlier duet 3, at 111 bpm"]
  expect tab.value("Tempo") == "101" and earlier_duets(tab) == titles
  tab.type("Tempo", "102")
  tab.reload()
  expect tab.value("Tempo") == "102" and earlier_duets(tab) == titles
}

// The page saved like this before duets had ids, and a tab that's still running it does so now.
fn store_without_ids(tab: BrowserTab, latest: Int, earlier: [Int]) {
  codes = json.encode(earlier.map(tempo => code_of("B", tempo)))
  code = json.encode(code_of("B", latest))
  tab.store(:unsent, "saves", "\{\"latest\":{code},\"earlier\":{codes},\"inherited\":[]}")
}

test "saves that have no ids are all there, and each is a duet of its own" {
  tab = open_tab("/")
  tab.type("Tempo", "100")
  store_without_ids(tab, 60, [60, 70])
  if each(false, true) { tab.reload() }
  expect tab.value("Tempo") == "60" and earlier_duets(tab) == two_titles
  tab.type("Tempo", "61")
  tab.reload()
  expect tab.value("Tempo") == "61" and earlier_duets(tab) == two_titles
}

test "two tabs that delete the same entry leave the one that's identical to it" {
  tabs = [open_tab("/"), open_tab("/")]
  store_without_ids(tabs[0], 100, [60, 70, 60])
  for tab in tabs {
    tab.reload()
    press_all(tab, ["Grooves", "Delete earlier duet 3"])
  }

  for tab in tabs { tab.press_in("Delete", "enter") }
  expect earlier_duets(tabs[0]) == two_titles
}
