import test_tabs { BrowserTab, css, in_row, open_tab, wait }
import ./test_helpers/controls { press_all }
import ./test_helpers/listening { FakeSpeaker, heard }
import ./test_helpers/reading { first_pattern, is_still_pinned, player_part, reply_b, tenant_part }

with test_tabs, Speaker = FakeSpeaker {}

// At this tempo a step takes 100 ms.
fn open_at_150() -> BrowserTab {
  tab = open_tab("/")
  tab.type("Tempo", "150")
  tab
}

test "Play sounds the score in time, and goes round again" {
  tab = open_at_150()
  tab.click("Play")
  wait(3250ms)
  expect heard() == [
    "bass! 0", "slap 200", "slap 300", "low_knock! 400", "high_knock 600", "high_knock 700",
    "bass! 800", "bass 1100", "slap! 1200", "high_knock! 1300", "high_knock 1500",
    "bass! 1600", "slap 1800", "slap 1900", "low_knock! 2200", "low_knock 2500", "high_knock 2600",
    "slap! 2800", "slap 3000", "bass! 3200",
  ]
}

test "Stop silences it, and Play starts again from the top" {
  tab = open_at_150()
  tab.click("Play")
  wait(530ms)
  expect tab.texts(css(".count.now")) == ["2"]
  tab.click("Stop")
  wait(5s)
  expect heard().size == 4 and tab.count(css(".count.now")) == 0
  tab.click("Play")
  wait(130ms)
  expect heard().size == 5 and tab.texts(css(".first .count.now")) == ["1"]
}

test "in silence, a stroke sounds as it's written, and not as it's rubbed out" {
  tab = open_tab("/")
  for lane in ["Slap", "Accent", "Slap"] { tab.press_in("{lane} on bar 1, beat 2", "enter") }
  expect heard().map(note => "{note.cut(' ').0}") == ["slap", "slap!"]
}

test "an edit is heard while it plays" {
  tab = open_at_150()
  tab.click("Hear Tenant")
  tab.click("Play")
  wait(150ms)
  tab.click("Bass on bar 1, beat 2e")
  wait(600ms)
  expect heard() == ["bass! 0", "slap 200", "slap 300", "bass 500"]
}

test "a new tempo begins with the next step to be sent, and doesn't move that step" {
  tab = open_tab("/#{"b".repeat(32)}.50.0.5.0")
  tab.click("Play")
  wait(750ms)
  tab.type("Tempo", "100")
  wait(650ms)
  expect heard() == [0, 300, 600, 900, 1050, 1200, 1350].map(time => "bass {time}")
}

test "the player's part can be swapped for a click, to practice it" {
  tab = open_at_150()
  tab.click("Hear You")
  tab.click("Hear Click")
  tab.click("Play")
  wait(650ms)
  expect heard() == ["click 0", "click 400", "low_knock! 400", "high_knock 600"]
}

test "a muted part comes back in where the loop has got to" {
  tab = open_at_150()
  tab.click("Hear Tenant")
  tab.click("Play")
  wait(450ms)
  tab.click("Hear Tenant")
  wait(200ms)
  expect heard() == ["bass! 0", "slap 200", "slap 300", "high_knock 600"]
}

test "You, Tenant and Click change neither the downloaded loop nor Hear both" {
  set_time_limit(120s)
  tab = open_at_150()
  tab.click("Download the loop")
  press_all(tab, ["Hear You", "Hear Tenant", "Hear Click", "Download the loop"], way: :mouse)
  loops = tab.downloads()
  expect loops.size == 2 and loops[0] == loops[1]

  tab.click("Play")
  before = heard().size
  tab.click(in_row("A quoted", "Hear both"))
  wait(5s)
  expect heard(skipping: before)
    == ["bass! 0", "slap 200", "slap 300", "low_knock! 400", "high_knock 600", "high_knock 700"]
  expect tab.texts(css(".toolbar button"))[0] == "Play"
}

test "the playhead waits for slow headphones" with Speaker = FakeSpeaker { delay: 200ms } {
  tab = open_at_150()
  tab.click("Play")
  wait(530ms)
  expect tab.texts(css(".count.now")) == ["&"]
}

// With an empty pattern, the first step after the count-in is heard 1690 ms from the press.
fn start_tapping() -> BrowserTab {
  tab = open_at_150()
  tab.click("Clear")
  tab.click("Hear Tenant")
  tab.click("Tap it in")
  tab
}

test "taps are written on the nearest step, once the count-in is over" {
  set_time_limit(120s)
  tab = start_tapping()
  wait(900ms)
  tab.press("j")
  expect tab.is_visible("Ready…")
  wait(760ms)
  tab.press("f")  // This is 30 ms early for step 0.
  wait(460ms)
  tab.click("Slap the edge")  // This is 30 ms late for step 4.
  wait(2740ms)
  tab.press("f")  // This is step 0 again, on the second time round.
  expect player_part(tab) == "b---s" + "-".repeat(27)
}

test "taps allow for slow headphones" with Speaker = FakeSpeaker { delay: 200ms } {
  tab = start_tapping()
  wait(2090ms)
  tab.click("Slap the edge")
  expect player_part(tab) == "--s" + "-".repeat(29)
}

test "an early tap isn't played a second time by the loop" {
  tab = open_tab("/")
  tab.type("Tempo", "50")
  tab.click("Tap it in")
  wait(4760ms)
  tab.press("f")  // This is 130 ms early, so its step hasn't been sent yet.
  wait(300ms)
  expect heard().count(note => note.starts_with("bass")) == 1
}

test "nothing is written after the recording or the loop has been stopped" {
  tab = start_tapping()
  wait(2s)
  press_all(tab, each(["Tap now"][..], ["Stop", "Play"][..]))
  wait(500ms)
  tab.press("f")
  expect player_part(tab) == "-".repeat(32)
}

test "tapping in can begin and end while the loop plays, with no count-in" {
  tab = open_tab("/#{"-".repeat(32)}.60.0.5.0")
  tab.click("Play")
  for (pause, key) in [(340ms, "f"), (260ms, "r")] {
    wait(pause)
    tab.press(key)
  }

  expect tab.is_visible("Tap now")
  for (pause, key) in [(530ms, "j"), (1370ms, "r"), (340ms, "f")] {
    wait(pause)
    tab.press(key)
  }

  wait(1660ms)
  expect player_part(tab) == "----s" + "-".repeat(27) and tab.is_visible("Stop")

  // The times count from the first F, which is on step 1. So the clicks are on beats 2 and 3.
  expect heard() == ["bass! 0", "click 750", "slap! 790", "click 1750", "bass! 2500"]
}

// Step 0 is heard 90 ms and 16 steps after this returns.
fn start_tapping_with_pin(tempo: Int) -> BrowserTab {
  tab = open_tab("/")
  tab.type("Tempo", "{tempo}")
  tab.click(reply_b)
  tab.click("Tap it in")
  tab
}

test "a pinned reply stays put, and is heard, while a pattern is tapped in around it" {
  set_time_limit(120s)
  tab = start_tapping_with_pin(150)
  wait(2090ms)
  tab.press("f")  // This is step 4, where a reply that isn't pinned begins.
  wait(200ms)
  tab.press("j")
  wait(1600ms)
  tab.press("j")  // This is step 22, on a pinned knock. A tap isn't an accent, so it may go there.
  wait(200ms)
  tab.press("f")
  wait(3500ms)
  expect player_part(tab) == "B-ssb-s-B--bS---B-ss--s-b---S-s-"
  expect is_still_pinned(tab) and tenant_part(tab)[4..8] != "B-ss"
  expect tab.count(css(".toast")) == 0

  // The times count from the first click of the count-in.
  for start in [3800, 7000] {
    for knock in ["low_knock! {start}", "low_knock {start + 300}", "high_knock {start + 400}"] {
      expect heard().count(note => note == knock) == 1
    }
  }
}

test "a tap that would take away a pin's figure is refused until the player lets the pin go" {
  set_time_limit(120s)
  tab = start_tapping_with_pin(150)
  wait(2590ms)
  tab.press("j")  // This is step 9, a rest inside figure B.
  expect player_part(tab) == first_pattern and is_still_pinned(tab)
  expect tab.has_text(css(".toast"), "That would take away a figure that a pinned reply borrows.")

  wait(1s)
  tab.click("Unpin it and go ahead")
  expect player_part(tab) == "B-ss----Bs-bS---B-ss--------S-s-"
  expect tab.count(css(".answer[aria-pressed=true]")) == 0 and tab.is_visible("Tap now")
}

test "tapping goes on after a refusal, and a copy of the pin's figure frees the original" {
  set_time_limit(120s)
  tab = start_tapping_with_pin(150)
  wait(2590ms)
  tab.press("j")  // This is step 9, and is refused.
  for (pause, key) in [(1200ms, "f"), (300ms, "f"), (100ms, "j")] {
    wait(pause)
    tab.press(key)  // These are steps 21, 24 and 25.
  }

  wait(1600ms)
  expect player_part(tab) == "B-ss----B--bS---B-ss-b--bs--S-s-" and tab.count(css(".toast")) == 0
  tab.press("j")  // This is step 9 again.
  expect player_part(tab) == "B-ss----Bs-bS---B-ss-b--bs--S-s-" and is_still_pinned(tab)
}

test "an early tap that's refused doesn't silence the stroke that it would have replaced" {
  tab = start_tapping_with_pin(50)
  wait(7160ms)
  tab.press("j")  // This is 130 ms early for step 8, which hasn't been sent yet.
  wait(300ms)
  expect player_part(tab) == first_pattern and heard().has("bass! 7200")
}
