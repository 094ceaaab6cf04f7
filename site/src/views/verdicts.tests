import test_tabs { BrowserTab, css }
import ../sound/speaker { Speaker }
import ../test_helpers/listening { FakeSpeaker }
import ../test_helpers/practicing { open_practice, stage, start, tally }
import ../test_helpers/reading { first_pattern }

with test_tabs, Speaker = FakeSpeaker {}

// Each mark on the score, in order. Those on a step's verdict come before those on its extras.
fn marks(tab: BrowserTab) -> List<Text> {
  var labels = List<Text>()
  for step in 0..16 {
    for kind in [":not(.extra)", ".extra"] {
      mark = css(".first .marked:nth-of-type({step + 1}) .mark{kind}")
      if tab.count(mark) == 1 { labels.push(tab.name_of(mark).replace("bar 1, beat ", "")) }
    }
  }

  labels
}

fn expect_a_clean_round_and_a_missed_one(delay: Int) {
  tab = open_practice(1, 8)
  var player = start(tab, delay: delay)
  for step, symbol in first_pattern.lower_ascii().bytes {
    if symbol != '-' {
      player.tap([(if symbol == 'b' { "f" } else { "j" }, 250 * step)])
    }
  }

  player.wait_until(7990)
  expect tally(tab) == "no round" and stage(tab) == "Round 1 at 60 bpm"
  player.wait_until(8010)
  expect tally(tab) == "Round 1, clean: 11 right" and stage(tab) == "Round 2 at 60 bpm"
  player.wait_until(16_010)
  expect tally(tab) == "Round 2: 11 missed"
}

test "all 11 strokes on time make a clean round, and no taps make 11 missed" {
  set_time_limit(120s)
  expect_a_clean_round_and_a_missed_one(0)
}

test "it's the same on slow headphones" with Speaker = FakeSpeaker { delay: 200ms } {
  set_time_limit(120s)
  expect_a_clean_round_and_a_missed_one(200)
}

test "each verdict and extra is marked as it comes, and then tallied" {
  set_time_limit(120s)
  tab = open_practice(1, 4)
  var player = start(tab)
  player.tap([("f", -600)])
  expect marks(tab) == [] and stage(tab) == "Counting in at 60 bpm"
  player.tap([("f", -50), ("j", 449)])
  expect marks(tab) == ["right on 1", "early on 1&"]
  player.tap([("j", 901), ("f", 1500), ("j", 2000), ("j", 3000), ("j", 3040)])
  expect marks(tab) == [
    "right on 1", "early on 1&", "late on 1a", "1 extra on 2&", "wrong sound on 3", "missed on 3a",
    "right on 4", "1 extra on 4",
  ]

  player.wait_until(4010)
  expect tally(tab) == "Round 1: 2 right, 1 early, 1 late, 1 wrong sound, 1 missed, 2 extra"
}

test "a tap can be for the next round, whose marks replace the old ones a step at a time" {
  tab = open_practice(1, 1)
  var player = start(tab)
  player.tap([("f", 0), ("f", 250), ("j", 625), ("f", 970)])
  player.wait_until(1300)
  expect tally(tab) == "Round 1: 1 right, 1 early, 1 missed, 1 extra"
  expect marks(tab) == [
    "right on 1",
    "1 extra on 1e, last round",
    "missed on 1&, last round",
    "early on 1a, last round",
  ]

  player.wait_until(1510)
  expect marks(tab) == ["right on 1", "missed on 1&, last round", "early on 1a, last round"]
  player.stop_at(1520)
  expect marks(tab) == ["right on 1", "1 extra on 1e", "missed on 1&", "early on 1a"]
}

test "the drum's pads are judged, and the tenant's part is marked under its own lanes" {
  tab = open_practice(2, 2, part: "Tenant's part")
  var player = start(tab)
  for (pad, time) in [("Thump the bass", 0), ("Slap the edge", 500), ("Thump the bass", 750)] {
    player.wait_until(time)
    tab.click(pad)
  }

  expect marks(tab) == ["right on 2", "right on 2&", "wrong sound on 2a"]
  expect tab.count(css(".tenant-part + .marks")) == 2 and tab.count(css(".marks")) == 2
}
