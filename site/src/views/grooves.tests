import json
import test_tabs { BrowserTab, css, open_blank_tab }

with test_tabs

const patterns: List<Text> = [
  "B---S---B-b-S---B---S---B-b-S---",
  "B---S---B-b-S---B---S---B-b-S--s",
  "sSbB----------------------------",
]

// The older page saved one earlier duet for each of the patterns.
fn open_with_earlier_duets() -> BrowserTab {
  tab = open_blank_tab()
  codes = patterns.map(pattern => "{pattern}.88.0.5.0")
  tab.store(:local, "shelf", "\{\"codes\":{json.encode(codes)}}")
  tab.visit("/")
  tab
}

// Opens the menu, and reads each miniature back in the pattern's notation.
fn miniatures(tab: BrowserTab) -> List<Text> {
  tab.press_in("Grooves", "enter")
  shown = List.filled_by(tab.count(css(".earlier")), row => {
    miniature = ":nth-child({row + 1} of .earlier) .miniature"
    List.filled_by(32, step => symbol(tab, "{miniature} [transform='translate({step})']")).join("")
  })

  tab.press("escape")
  shown
}

fn symbol(tab: BrowserTab, mark: Str) -> Text {
  if tab.count(css(mark)) == 0 { return "-" }
  letter = if tab.count(css("{mark} circle")) == 1 { "b" } else { "s" }
  if tab.count(css("{mark}.hard")) == 1 { letter.upper_ascii() } else { letter }
}

test "each earlier duet shows its own pattern, and says it to a screen reader" {
  tab = open_with_earlier_duets()
  expect miniatures(tab) == patterns
  tab.click("Grooves")
  expect tab.attribute("Earlier duet 3, at 88 bpm", "aria-description")
    == "slap on bar 1, beat 1; accented slap on bar 1, beat 1e; bass on bar 1, beat 1&; accented bass on bar 1, beat 1a"
}
