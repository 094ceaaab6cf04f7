// Reads the score back from the page, in the pattern's notation.
import test_tabs { BrowserTab, css }
import ./music/pattern { place_of }

pub const first_pattern = "B-ss----B--bS---B-ss--------S-s-"
pub const first_answer = "----B-ss-----S-s------B--bs-----"

pub fn player_part(tab: BrowserTab) -> Text {
  screen = tab.screen()
  var notation = ""
  for step in 0..32 {
    is_bass = screen.contains("[Bass on {place_of(step)}, on]")
    is_slap = screen.contains("[Slap on {place_of(step)}, on]")
    notation.add(symbols(is_bass, is_slap, screen.contains("[Accent on {place_of(step)}, on]")))
  }

  notation
}

pub fn tenant_part(tab: BrowserTab) -> Text {
  screen = tab.screen()
  var notation = ""
  for step in 0..32 {
    knock = "knock on {place_of(step)}"
    is_accented =
      screen.contains("{knock})") and tab.count(css(".accented[aria-label$='{knock}']")) > 0
    notation.add(
      symbols(screen.contains("(Low {knock})"), screen.contains("(High {knock})"), is_accented)
    )
  }

  notation
}

table symbols(is_bass: Bool, is_slap: Bool, is_accented: Bool) -> Str {
  false | false | false => "-"
  true  | false | false => "b"
  true  | false | true  => "B"
  false | true  | false => "s"
  false | true  | true  => "S"
  _     | _     | _     => "?"
}
