// Sets up a practice on the page, and plays along with it.
import test_tabs { BrowserTab, css, open_tab, wait }
import ./listening { heard }

// The beats count from 1 to 8.
pub fn set_up(tab: BrowserTab, first: Int, last: Int, speed: Int = 60, part: Str = "My part") {
  if tab.count(css("#practice")) == 0 { tab.press_in("Practice", "enter") }
  tab.press_in(part, "enter")
  for (slider, value) in [
    ("First beat", 1),
    ("Last beat", last),
    ("First beat", first),
    ("Speed", speed),
  ] {
    tab.type(slider, "{value}")
  }
}

pub fn open_practice(first: Int, last: Int, speed: Int = 60, part: Str = "My part") -> BrowserTab {
  tab = open_tab("/")
  tab.set_frame_rate(4)
  set_up(tab, first, last, speed: speed, part: part)
  tab
}

// Its times are in milliseconds from when the first round's first step is heard.
pub type Player { tab: BrowserTab, pub readonly now: Int }

// Takes up a practice that has just been told to count in. That begins after 250 ms.
pub fn counted_in(tab: BrowserTab, speed: Int = 60, delay: Int = 0) -> Player {
  Player { tab, now: -250 - 240_000 / speed - delay }
}

pub fn start(tab: BrowserTab, speed: Int = 60, delay: Int = 0) -> Player {
  tab.press_in("Start practice", "enter")
  counted_in(tab, speed: speed, delay: delay)
}

pub fn Player.wait_until(edit self, time: Int) {
  expect time >= @now
  wait(1ms * (time - @now))
  @now = time
}

// Each tap is a key and its time.
pub fn Player.tap(edit self, taps: [(Str, Int)]) {
  for (key, time) in taps {
    @wait_until(time)
    @tab.press(key)
  }
}

pub fn Player.stop_at(edit self, time: Int) {
  @wait_until(time)
  @tab.press_in("Stop practice", "enter")
}

pub fn clicks() -> Int { heard().count(note => note.starts_with("click")) }

// The tally without its zeros, as in "Round 1: 2 right, 1 extra".
pub fn tally(tab: BrowserTab) -> Text {
  round = tab.texts(css(".round-tally b")).first() else return "no round"
  "{round} {tab.texts(css(".total")).filter(total => not total.starts_with("0 ")).join(", ")}"
}

pub fn stage(tab: BrowserTab) -> Text { tab.texts(css(".stage-of-play")).first() else "stopped" }

pub fn note(tab: BrowserTab) -> Text { tab.texts(css(".review .words")).first() else "no note" }
