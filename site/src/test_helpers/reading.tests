// Reads the score back from the page, in the pattern's notation, and its settings and earlier
// duets.
import test_tabs { BrowserTab, css, role }
import ../music/pattern { place_of }

pub const first_pattern = "B-ss----B--bS---B-ss--------S-s-"
pub const first_answer = "----B-ss-----S-s------B--bs-----"

// Figure B is played only on steps 8 to 12, and this answer to it is on steps 22 to 26.
pub const reply_b = "Pin B shifted, on bar 2, beat 2&"

pub fn is_still_pinned(tab: BrowserTab) -> Bool {
  tenant_part(tab)[22..27] == "B--bs" and tab.count(css(".answer[aria-pressed=true]")) == 1
}

pub fn player_part(tab: BrowserTab) -> Text {
  notation(
    basses: places(tab, ".bass-lane [aria-pressed=true]"),
    slaps: places(tab, ".slap-lane [aria-pressed=true]"),
    accents: places(tab, ".accent-lane [aria-pressed=true]"),
  )
}

pub fn tenant_part(tab: BrowserTab) -> Text {
  notation(
    basses: places(tab, ".knock.bass"),
    slaps: places(tab, ".knock.slap"),
    accents: places(tab, ".knock.accented"),
  )
}

// The tempo, the talkativeness and the syncopation, which is their order in a link too.
pub const sliders: List<Text> = ["Tempo", "Talkativeness", "Syncopation"]

pub fn settings(tab: BrowserTab) -> List<Int> {
  sliders.map(slider => tab.value(slider).to_int() else panic("a slider has a number"))
}

pub fn earlier_duets(tab: BrowserTab) -> List<Text> {
  tab.press_in("Grooves", "enter")
  titles = tab.texts(role(:menuitem)).filter(title => title.starts_with("Earlier"))
  tab.press("escape")
  titles
}

// Each match says something like "Slap on bar 1, beat 2&".
fn places(tab: BrowserTab, selector: Str) -> List<Text> {
  tab.texts(css(selector)).map(text => "{text.cut_text(" on ").1 else panic("it has no place")}")
}

fn notation(basses: [Text] = [], slaps: [Text] = [], accents: [Text] = []) -> Text {
  var written = ""
  for step in 0..32 {
    place = place_of(step)
    written.add(symbols(basses.has(place), slaps.has(place), accents.has(place)))
  }

  written
}

table symbols(is_bass: Bool, is_slap: Bool, is_accented: Bool) -> Str {
  false | false | false => "-"
  true  | false | false => "b"
  true  | false | true  => "B"
  false | true  | false => "s"
  false | true  | true  => "S"
  _     | _     | _     => "?"
}
