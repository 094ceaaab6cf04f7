import test_tabs { BrowserTab, css, open_blank_tab, open_tab }
import ../test_helpers/controls { press_all }
import ../test_helpers/reading { first_answer, first_pattern, player_part, tenant_part }
import ../test_helpers/seeding { open_with_two_slots }

with test_tabs

const patterns: List<Text> = [
  "B---S---B-b-S---B---S---B-b-S---",
  "B---S---B-b-S---B---S---B-b-S--s",
  "sSbB----------------------------",
]

const codes: List<Text> = patterns.map(pattern => "{pattern}.88.0.5.0")

// Opens the menu, and reads each miniature back in the pattern's notation.
fn miniatures(tab: BrowserTab) -> List<Text> {
  tab.press_in("Grooves", "enter")
  rows = tab.count(css(".earlier"))
  shown = List.filled_by(rows, row => miniature_in(tab, ":nth-child({row + 1} of .earlier)"))
  tab.press("escape")
  shown
}

// Each mark in a path begins with "M" and its step. A bass is round, so it's drawn with arcs.
fn miniature_in(tab: BrowserTab, box: Str) -> Text {
  var symbols = List.filled(32, '-')
  for (class, bass, slap) in [("soft", 'b', 's'), ("hard", 'B', 'S')] {
    path = tab.attribute(css("{box} .miniature .{class}"), "d") else panic("a path has a shape")
    for mark in path.split('M') {
      step = mark.trim().cut(' ').0.to_int() else continue
      symbols[step] = if mark.has('a') { bass } else { slap }
    }
  }

  symbols.map(symbol => "{symbol}").join("")
}

test "each earlier duet shows its own pattern, and says it to a screen reader" {
  tab = open_with_two_slots(earlier: codes)
  expect miniatures(tab) == patterns
  tab.click("Grooves")
  expect tab.attribute("Earlier duet 3, at 88 bpm", "aria-description")
    == "slap on bar 1, beat 1; accented slap on bar 1, beat 1e; bass on bar 1, beat 1&; accented bass on bar 1, beat 1a"
}

// Saves an earlier duet for each of the patterns, and then the first screen's as the latest.
fn open_after_displacing() -> BrowserTab {
  tab = open_blank_tab()
  for pattern in patterns + [first_pattern] {
    tab.visit("/#{pattern}.60.0.5.0")
    tab.type("Tempo", "88")
  }

  tab
}

test "deleting asks first, and takes just that entry from every tab, for good" {
  set_time_limit(180s)
  tab = if each(true, false) {
    open_with_two_slots(earlier: codes)
  } else {
    open_after_displacing()
  }

  other = open_tab("/")
  score = (player_part(tab), tenant_part(tab))
  press_all(tab, ["Grooves", "Delete earlier duet 2"], way: :mouse)
  expect miniature_in(tab, "dialog") == patterns[1]
  tab.click("Cancel")
  expect miniatures(tab) == patterns

  press_all(tab, ["Grooves", "Delete earlier duet 2", "Delete"], way: :mouse)
  left: List<Text> = [patterns[0], patterns[2]]
  for page in [tab, other] {
    expect miniatures(page) == left and (player_part(page), tenant_part(page)) == score
  }

  other.type("Tempo", "70")
  tab.reload()
  expect miniatures(tab) == left and (player_part(tab), tenant_part(tab)) == score
}

test "the keys alone can delete an entry, and the page's shortcuts wait for the answer" {
  tab = open_with_two_slots(earlier: codes)
  tab.press_in("Grooves", "enter")
  for key in ["end", "up", "up"] { tab.press(key) }
  expect tab.is_focused("Delete earlier duet 2")
  for key in ["enter", "a", "escape"] { tab.press(key) }
  expect tab.is_focused("Grooves") and tenant_part(tab) == first_answer

  for key in ["enter", "end", "enter"] { tab.press(key) }
  expect tab.is_focused("Cancel")
  for key in ["tab", "space"] { tab.press(key) }
  expect tab.is_focused("Grooves") and miniatures(tab) == patterns[..2]
}

test "an earlier duet that's on screen stays there when its entry is deleted" {
  set_time_limit(120s)
  tab = open_after_displacing()
  press_all(tab, ["Grooves", "Earlier duet 3, at 88 bpm"], way: :mouse)
  press_all(tab, ["Grooves", "Delete earlier duet 3", "Delete"], way: :mouse)
  expect player_part(tab) == patterns[2] and miniatures(tab) == patterns[..2]
}

test "the entry that was asked about is deleted, whatever another tab does meanwhile" {
  set_time_limit(120s)
  tab = open_with_two_slots(earlier: codes)
  other = open_tab("/")
  press_all(tab, ["Grooves", "Delete earlier duet 2"], way: :mouse)
  press_all(other, ["Grooves", "Delete earlier duet 1", "Delete"], way: :mouse)
  other.type("Tempo", "70")
  tab.click("Delete")
  for page in [tab, other] {
    expect miniatures(page) == patterns[2..] and page.value("Tempo") == "70"
  }
}

test "each miniature and its delete button fit the menu, on a phone and a laptop" {
  set_time_limit(120s)
  tab = open_with_two_slots(earlier: codes)
  width = each(320, 1280)
  tab.resize(width, 800)
  tab.click("Grooves")
  expect not tab.overflows_horizontally(css("[role=menu]"))
  pictures = tab.bounding_boxes(css(".miniature"))
  for i, button in tab.bounding_boxes(css(".delete")) {
    expect button.width >= 24.0 and button.x + button.width <= F64(width)
    expect pictures[i].width >= 200.0 and not pictures[i].overlaps(button)
  }
}
