// What changes to the duet do to a practice, and that a practice does nothing to the duet.
import test_tabs { BrowserTab, css, open_tab, wait }
import ./sound/speaker { Speaker }
import ./test_helpers/controls { press_all }
import ./test_helpers/listening { FakeSpeaker, heard }
import ./test_helpers/practicing {
  Player, counted_in, note, open_practice, set_up, stage, start, tally,
}
import ./test_helpers/reading { first_pattern, player_part, tenant_part }

with test_tabs, Speaker = FakeSpeaker {}

fn finish_a_round_of_the_first_bar(tab: BrowserTab) -> Player {
  var player = start(tab)
  player.wait_until(4100)
  expect tally(tab).starts_with("Round 1:")
  player
}

fn has_started_over(tab: BrowserTab) -> Bool {
  tally(tab) == "no round"
    and stage(tab).starts_with("Counting in")
    and tab.count(css(".mark")) == 0
}

test "only an edit to what I'm to play starts over, and one that leaves nothing ends it" {
  set_time_limit(120s)
  tab = open_practice(1, 4)
  var player = finish_a_round_of_the_first_bar(tab)
  press_all(tab, ["Ask again", "Bass on bar 2, beat 2", "Accent on bar 1, beat 1&"])

  tab.type("Tempo", "150")
  player.wait_until(8010)
  expect tally(tab) == "Round 2: 6 missed" and stage(tab) == "Round 3 at 60 bpm"
  expect heard().has("slap! 8500")

  tab.press_in("Bass on bar 1, beat 2", "enter")
  expect has_started_over(tab)
  player = counted_in(tab)
  player.wait_until(4010)
  expect tally(tab) == "Round 1: 7 missed"

  tab.press_in("Clear", "enter")
  before = heard().size
  expect tab.has_text(css(".news"), "There's nothing to play") and note(tab) == "no note"
  tab.press_in("Undo", "enter")
  wait(2s)
  expect stage(tab) == "stopped" and heard().size == before and tab.count(css(".playhead")) == 0
}

type Change = part | first_beat | last_beat | speed | undo | link | other_tab

test "a new part, stretch, speed or stroke clears the results, and counts in if it's under way" {
  set_time_limit(180s)
  tab = open_practice(1, 4)
  tab.press_in("Slap on bar 1, beat 1", "enter")
  var player = finish_a_round_of_the_first_bar(tab)
  is_stopped = each(false, true)
  if is_stopped { player.stop_at(4200) }
  match each(Change.all) {
    :part => tab.press_in("Tenant's part", "enter")
    :first_beat => tab.type("First beat", "2")
    :last_beat => tab.type("Last beat", "5")
    :speed => tab.type("Speed", "61")
    :undo => tab.press("ctrl+z")
    :link => tab.visit("/#{first_pattern}.88.8.5.0")
    :other_tab => open_tab("/").press_in("Slap on bar 1, beat 2", "enter")
  }

  if is_stopped {
    expect (tally(tab), note(tab), stage(tab)) == ("no round", "no note", "stopped")
  } else {
    expect has_started_over(tab)
  }
}

test "in the tenant's part, a new answer starts over, and a pin doesn't" {
  tab = open_practice(1, 4, part: "Tenant's part")
  _ = finish_a_round_of_the_first_bar(tab)
  press_all(tab, ["Pin A quoted, on bar 1, beat 2", "Tenant's part"])

  expect tally(tab) == "Round 1: 5 missed"
  tab.type("Talkativeness", "3")
  expect has_started_over(tab)
}

// All that the player could lose, as the page shows it, saves it and hands it out.
fn belongings(tab: BrowserTab) -> List<Text> {
  press_all(tab, ["Copy a link", "Download the loop"])
  [
    player_part(tab),
    tenant_part(tab),
    tab.texts(css(".answer[aria-pressed=true]")).join(" "),
    tab.value("Tempo"),
    tab.address(),
    tab.stored(:unsent, "saves") else "",
    tab.copied() else "",
    "{tab.is_disabled("Undo")} {tab.is_disabled("Redo")}",
  ]
}

test "practicing changes nothing in the duet, the saves or Undo" {
  set_time_limit(180s)
  tab = open_tab("/")
  tab.set_frame_rate(4)
  tab.press_in("Bass on bar 1, beat 2", "enter")
  own = player_part(tab)
  tab.visit("/#B-s-------------b-S-------------.100.4.5.0.p0_3_5_8_0.16_19_23_24_18")
  before = belongings(tab)
  expect before[2] == "A shifted"

  for part in ["My part", "Tenant's part"] {
    set_up(tab, 1, 4, part: part)
    var player = start(tab)
    player.tap([("j", -900), ("j", 0), ("f", 260), ("f", 1250), ("j", 3900)])
    player.stop_at(4300)
    expect note(tab).starts_with("I heard 1 round")
  }

  expect belongings(tab) == before
  loops = tab.downloads()
  expect loops.size == 2 and loops[0] == loops[1]
  tab.press("ctrl+z")
  expect player_part(tab) == own
}
