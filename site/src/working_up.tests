import test_tabs { BrowserTab }
import ./sound/speaker { Speaker }
import ./test_helpers/listening { FakeSpeaker, heard }
import ./test_helpers/practicing { Player, clicks, note, open_practice, stage, start, tally }

with test_tabs, Speaker = FakeSpeaker {}

// Bar 1, beat 1 has a bass, and then slaps on "&" and "a". A step is `step` milliseconds.
fn play_beat(edit player: Player, start: Int, step: Int, has_extra: Bool = false) {
  player.tap([("f", start)])
  if has_extra { player.tap([("f", start + 5)]) }
  player.tap([("j", start + 2 * step), ("j", start + 3 * step)])
}

fn open_working_up(speed: Int) -> BrowserTab {
  tab = open_practice(1, 1, speed: speed)
  tab.press_in("Work up", "space")
  expect tab.is_checked("Work up") and tab.is_visible("Play")
  tab
}

test "two clean rounds in a row count in 4 bpm faster, as far as the duet's tempo" {
  set_time_limit(120s)
  tab = open_working_up(82)
  var player = start(tab, speed: 82), micros = 0, speed = 82, stages = List<Text>()
  for round in 1..=8 {
    play_beat(edit player, micros / 1000 + 10, 15_000 / speed, has_extra: round == 4)
    micros += 60_000_000 / speed
    player.wait_until(micros / 1000 + 5)
    stages.push(stage(tab))
    if stage(tab).starts_with("Counting in") {
      speed = tab.value("Speed").to_int() else panic("a slider has a number")
      micros += 240_000_000 / speed
    }

    expect tab.value("Tempo") == "88"
  }

  expect stages == [
    "Round 2 at 82 bpm", "Counting in at 86 bpm", "Round 4 at 86 bpm", "Round 5 at 86 bpm",
    "Round 6 at 86 bpm", "Counting in at 88 bpm", "Round 8 at 88 bpm", "Round 9 at 88 bpm",
  ]

  player.stop_at(player.now)
  expect clicks() == 12 and note(tab).starts_with("I heard 8 rounds, 7 clean.")
  expect tab.value("Speed") == "88" and tab.is_disabled("Undo")
}

// What the loop plays from the end of the second round, which is 6000 ms after the first click.
fn loop_after_two_rounds() -> List<Text> {
  heard().filter(note => {
    (voice, time) = note.cut(' ')
    voice != "slap!" and (time?.to_int() else 0) >= 6000
  })
}

fn play_two_rounds(tab: BrowserTab, delay: Int) -> Player {
  var player = start(tab, delay: delay)
  for round in 0..2 { play_beat(edit player, 1000 * round, 250) }

  player
}

fn expect_a_count_in_and_nothing_else(delay: Int) {
  tab = open_working_up(60)
  var player = play_two_rounds(tab, delay)
  player.wait_until(5800)
  expect loop_after_two_rounds()
    == ["click 6000", "click 6937", "click 7875", "click 8812", "bass! 9750"]
  expect tally(tab) == "Round 2, clean: 3 right"
}

test "the count-in comes on the beat, and no stroke of the next round gets out" {
  expect_a_count_in_and_nothing_else(0)
}

test "it's the same on slow headphones" with Speaker = FakeSpeaker { delay: 200ms } {
  expect_a_count_in_and_nothing_else(200)
}

test "an extra at the last moment keeps the speed, and the next round still comes on time" {
  tab = open_working_up(60)
  tab.press_in("Hear Click", "enter")
  var player = play_two_rounds(tab, 0)
  player.tap([("j", 1960), ("j", 1970)])
  expect loop_after_two_rounds() == ["click 6000", "bass! 6000"]
  player.wait_until(2010)
  expect (tally(tab), stage(tab)) == ("Round 2: 3 right, 1 extra", "Round 3 at 60 bpm")
}

test "a last stroke that doesn't come brings no stray click" {
  tab = open_working_up(60)
  var player = start(tab)
  play_beat(edit player, 0, 250)
  player.tap([("f", 1000), ("j", 1500)])
  player.wait_until(2010)
  expect loop_after_two_rounds() == ["bass! 6000"]
}

test "with Work up off, clean rounds bring no count-in" {
  tab = open_practice(1, 1)
  var player = play_two_rounds(tab, 0)
  player.wait_until(2010)
  expect stage(tab) == "Round 3 at 60 bpm" and loop_after_two_rounds() == ["bass! 6000"]
}
