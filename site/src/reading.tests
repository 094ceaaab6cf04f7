// Reads the score back from the page, in the pattern's notation.
import test_tabs { BrowserTab, css }
import ./music/pattern { place_of }

pub const first_pattern = "B-ss----B--bS---B-ss--------S-s-"
pub const first_answer = "----B-ss-----S-s------B--bs-----"

pub fn player_part(tab: BrowserTab) -> Text {
  var notation = ""
  for step in 0..32 {
    is_bass = shows(tab, "#cell-bass-{step}[aria-pressed=true]")
    is_slap = shows(tab, "#cell-slap-{step}[aria-pressed=true]")
    notation.add(symbols(is_bass, is_slap, shows(tab, "#cell-accent-{step}[aria-pressed=true]")))
  }

  notation
}

pub fn tenant_part(tab: BrowserTab) -> Text {
  var notation = ""
  for step in 0..32 {
    is_low = shows(tab, "[aria-label='Low knock on {place_of(step)}']")
    is_high = shows(tab, "[aria-label='High knock on {place_of(step)}']")
    is_accented = shows(tab, ".accented[aria-label$='knock on {place_of(step)}']")
    notation.add(symbols(is_low, is_high, is_accented))
  }

  notation
}

fn shows(tab: BrowserTab, selector: Str) -> Bool { tab.count(css(selector)) > 0 }

table symbols(is_bass: Bool, is_slap: Bool, is_accented: Bool) -> Str {
  false | false | false => "-"
  true  | false | false => "b"
  true  | false | true  => "B"
  false | true  | false => "s"
  false | true  | true  => "S"
  _     | _     | _     => "?"
}
