import test_tabs { css, open_tab, wait }
import ./sound/speaker { Speaker }
import ./test_helpers/controls { press_all }
import ./test_helpers/listening { FakeSpeaker, heard }
import ./test_helpers/practicing { clicks, counted_in, note, open_practice, stage, start, tally }

with test_tabs, Speaker = FakeSpeaker {}

const count_in: List<Text> = ["click 0", "click 1000", "click 2000", "click 3000"]

test "at first it's my part, on all eight beats, at the duet's tempo" {
  tab = open_tab("/")
  tab.click("Practice")
  expect tab.attribute("My part", "aria-pressed") == "true"
  expect tab.texts(css(".setting")) == ["bar 1, beat 1 to bar 2, beat 4", "88 bpm"]
  tab.type("Tempo", "100")
  expect tab.value("Speed") == "100"
  tab.type("Speed", "60")
  tab.type("Tempo", "110")
  expect (tab.value("Speed"), tab.value("Tempo")) == ("60", "110")
}

test "practice counts in one bar, and loops just the stretch without a gap" {
  tab = open_practice(2, 4, part: "Tenant's part")
  var player = start(tab)
  player.stop_at(3100)
  wait(2s)
  expect heard()
    == count_in + [
      "low_knock! 4000", "high_knock 4500", "high_knock 4750", "bass! 5000", "bass 5750",
      "slap! 6000", "high_knock! 6250", "high_knock 6750", "low_knock! 7000",
    ]
}

test "You, Tenant and Click work as they do for Play, and the playhead keeps to the stretch" {
  tab = open_practice(2, 3)
  press_all(tab, ["Hear You", "Hear Click"], way: :mouse)
  var player = start(tab)
  player.wait_until(-100)
  expect tab.count(css(".playhead")) == 0
  player.wait_until(1500)
  tab.click("Hear Tenant")
  player.wait_until(2100)
  expect tab.texts(css(".first .count.now")) == ["2"]
  expect heard()[4..] == [
    "click 4000", "low_knock! 4000", "high_knock 4500", "high_knock 4750", "click 5000",
    "click 6000",
  ]
}

test "it doesn't start if the part has no stroke in the stretch" {
  tab = open_practice(6, 7)
  expect tab.has_text(css(".news"), "There's nothing to play: your part has no stroke")
  tab.press("p")
  wait(2s)
  expect heard() == [] and tab.is_disabled("Start practice")

  tab.click("Tenant's part")
  expect not tab.has_text(css(".news"), "nothing to play")
  var player = start(tab)
  player.wait_until(1900)
  expect heard() == count_in + ["low_knock! 4500", "low_knock 5250", "high_knock 5500"]
}

test "P opens practice and starts it, and then stops it" {
  tab = open_tab("/")
  tab.press("p")
  wait(300ms)
  expect tab.is_visible("Stop practice") and clicks() == 1
  tab.press("p")
  wait(2s)
  expect tab.is_visible("Start practice") and clicks() == 1
}

test "dragging a slider counts in just once, when it comes to rest" {
  tab = open_practice(1, 1)
  _ = start(tab)
  for speed in [70, 90, 120, 150] {
    wait(100ms)
    tab.type("Speed", "{speed}")
  }

  var player = counted_in(tab, speed: 150)
  player.wait_until(50)
  expect heard() == ["click 0", "click 400", "click 800", "click 1200", "bass! 1600"]
}

test "the note names the earliest of the worst beats, and its button practices that beat" {
  tab = open_practice(1, 4)
  var player = start(tab)
  player.tap([
    ("f", -600), ("f", -50), ("j", 449), ("j", 901), ("f", 1500), ("j", 2000), ("j", 3000),
    ("j", 3040),
  ])

  player.stop_at(4500)
  expect note(tab)
    == "I heard 1 round, none clean. On average you were 10 ms late. The most faults were on bar 1, beat 1."
  tab.press_in("Practice bar 1, beat 1", "enter")
  expect (tab.value("First beat"), tab.value("Last beat")) == ("1", "1")
  expect (note(tab), tally(tab), stage(tab)) == ("no note", "no round", "Counting in at 60 bpm")
  expect tab.is_focused("Stop practice")
}

test "stopping drops the unfinished round, and there's no note without a finished one" {
  tab = open_practice(1, 1)
  var player = start(tab)
  player.tap([("f", 0), ("f", 250), ("j", 625), ("f", 970)])
  (time, expected) = each(
    (999, "no note"),
    (
      1500,
      "I heard 1 round, none clean. On average you were 63 ms early. The most faults were on bar 1, beat 1.",
    ),
  )

  player.stop_at(time)
  wait(2s)
  expect note(tab) == expected
}

test "the note's button takes in the beat before, and keeps to the tenant's part" {
  tab = open_practice(2, 4, part: "Tenant's part")
  var player = start(tab)
  player.tap([("f", 0), ("j", 500), ("j", 750), ("j", 2250)])
  player.stop_at(3500)
  expect tally(tab) == "Round 1: 4 right, 1 missed" and note(tab).ends_with("on bar 1, beat 4.")

  before = heard().size
  tab.click("Practice bar 1, beat 3 to bar 1, beat 4")
  player = counted_in(tab)
  player.wait_until(2010)
  expect heard(skipping: before).filter(it => it.contains("knock"))
    == ["high_knock! 5250", "high_knock 5750"]
  expect tally(tab) == "Round 1: 2 missed"
}

test "Play, Tap it in and Hear both stop practice too, and so does its own button" {
  tab = open_practice(1, 1)
  var player = start(tab)
  player.wait_until(1500)
  tab.press_in(
    each("Play", "Tap it in", css(".reply:first-child button:first-child"), "Practice"),
    "enter",
  )
  wait(2s)
  expect stage(tab) == "stopped" and note(tab).starts_with("I heard 1 round,")
}

test "practice stops a recording, so its taps aren't written" {
  tab = open_practice(1, 1)
  tab.click("Tap it in")
  wait(3s)
  var player = start(tab)
  player.tap([("j", 250)])
  expect tab.is_visible("Tap it in") and tab.is_visible("Play") and tab.is_disabled("Undo")
}
