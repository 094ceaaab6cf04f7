import test_tabs { BrowserTab, css, open_tab, wait }
import ./listening { FakeSpeaker, heard }
import ./reading { player_part }

with test_tabs, Speaker = FakeSpeaker {}

// At this tempo a step takes 100 ms.
fn open_at_150() -> BrowserTab {
  tab = open_tab("/")
  tab.type("Tempo", "150")
  tab
}

test "Play sounds the score in time, and goes round again" {
  tab = open_at_150()
  tab.click("Play")
  wait(3250ms)
  expect heard() == [
    "bass! 0", "slap 200", "slap 300", "low_knock! 400", "high_knock 600", "high_knock 700",
    "bass! 800", "bass 1100", "slap! 1200", "high_knock! 1300", "high_knock 1500",
    "bass! 1600", "slap 1800", "slap 1900", "low_knock! 2200", "low_knock 2500", "high_knock 2600",
    "slap! 2800", "slap 3000", "bass! 3200",
  ]
}

test "Stop silences it, and Play starts again from the top" {
  tab = open_at_150()
  tab.click("Play")
  wait(530ms)
  expect tab.texts(css(".count.now")) == ["2"]
  tab.click("Stop")
  wait(5s)
  expect heard().size == 4 and tab.count(css(".count.now")) == 0
  tab.click("Play")
  wait(130ms)
  expect heard().size == 5 and tab.texts(css(".first .count.now")) == ["1"]
}

test "in silence, a stroke sounds as it's written, and not as it's rubbed out" {
  tab = open_tab("/")
  for lane in ["Slap", "Accent", "Slap"] { tab.press_in("{lane} on bar 1, beat 2", "enter") }
  expect heard().map(note => "{note.cut(' ').0}") == ["slap", "slap!"]
}

test "an edit is heard while it plays" {
  tab = open_at_150()
  tab.click("Hear Tenant")
  tab.click("Play")
  wait(150ms)
  tab.click("Bass on bar 1, beat 2e")
  wait(600ms)
  expect heard() == ["bass! 0", "slap 200", "slap 300", "bass 500"]
}

test "the player's part can be swapped for a click, to practice it" {
  tab = open_at_150()
  tab.click("Hear You")
  tab.click("Hear Click")
  tab.click("Play")
  wait(650ms)
  expect heard() == ["click 0", "click 400", "low_knock! 400", "high_knock 600"]
}

test "the playhead waits for slow headphones" with Speaker = FakeSpeaker { delay: 200ms } {
  tab = open_at_150()
  tab.click("Play")
  wait(530ms)
  expect tab.texts(css(".count.now")) == ["&"]
}

// With an empty pattern, the first step after the count-in is heard 1690 ms from the press.
fn start_tapping() -> BrowserTab {
  tab = open_at_150()
  tab.click("Clear")
  tab.click("Hear Tenant")
  tab.click("Tap it in")
  tab
}

test "taps are written on the nearest step, once the count-in is over" {
  set_time_limit(120s)
  tab = start_tapping()
  wait(900ms)
  tab.press("j")
  expect tab.is_visible("Ready…")
  wait(760ms)
  tab.press("f")  // This is 30 ms early for step 0.
  wait(460ms)
  tab.click("Slap the edge")  // This is 30 ms late for step 4.
  wait(2740ms)
  tab.press("f")  // This is step 0 again, on the second time round.
  expect player_part(tab) == "b---s" + "-".repeat(27)
}

test "taps allow for slow headphones" with Speaker = FakeSpeaker { delay: 200ms } {
  tab = start_tapping()
  wait(2090ms)
  tab.click("Slap the edge")
  expect player_part(tab) == "--s" + "-".repeat(29)
}

test "an early tap isn't played a second time by the loop" {
  tab = open_tab("/")
  tab.type("Tempo", "50")
  tab.click("Tap it in")
  wait(4760ms)
  tab.press("f")  // This is 130 ms early, so its step hasn't been sent yet.
  wait(300ms)
  expect heard().count(note => note.starts_with("bass")) == 1
}

test "nothing is written after the recording or the loop has been stopped" {
  tab = start_tapping()
  wait(2s)
  for button in each(["Tap now"][..], ["Stop", "Play"][..]) { tab.press_in(button, "enter") }
  wait(500ms)
  tab.press("f")
  expect player_part(tab) == "-".repeat(32)
}
