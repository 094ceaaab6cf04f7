// What a finger does to the page, and what it leaves alone when it scrolls.
import test_tabs { BrowserTab, css, open_blank_tab, wait }
import ./listening { FakeSpeaker }
import ./practicing { note, set_up, start }
import ./reading { first_answer, player_part, tenant_part }
import ./sound/speaker { Speaker }

with test_tabs, Speaker = FakeSpeaker {}

fn open_on_phone() -> BrowserTab {
  tab = open_blank_tab()
  tab.add_touch_screen()
  tab.resize(390, 800)
  tab.visit("/")
  tab.set_frame_rate(4)
  tab
}

// Puts a finger this share of the way across the target, and slides it by each of the moves in
// turn. Says whether the page scrolled.
fn slide(tab: BrowserTab, target: Str, across: F64, moves: [(F64, F64)]) -> Bool {
  box = tab.bounding_box(target)
  (x, y) = (box.width * across, box.height / 2.0)
  tab.finger_down(target, x, y)
  top = tab.bounding_box(css("main")).y
  for (right, down) in moves { tab.finger_move(target, x + right, y + down) }
  tab.finger_up()
  wait(500ms)
  tab.bounding_box(css("main")).y != top
}

const straight_up: List<(F64, F64)> = [(0.0, -200.0)]

fn settings(tab: BrowserTab) -> List<Int> {
  ["Talkativeness", "Syncopation", "Tempo"].filter_map(slider => tab.value(slider).to_int())
}

test "a swipe from a dial or from Tempo scrolls the page, and changes nothing" {
  set_time_limit(120s)
  tab = open_on_phone()
  for (slider, across) in [("Tempo", 0.95), ("Talkativeness", 0.2), ("Syncopation", 0.95)] {
    expect slide(tab, slider, across, straight_up)
    expect settings(tab) == [8, 5, 88] and tenant_part(tab) == first_answer
    expect tab.is_disabled("Undo") and tab.stored(:unsent, "saves") is none
  }
}

test "a swipe from Stretch or from Speed leaves the practice and its note" {
  set_time_limit(120s)
  tab = open_on_phone()
  set_up(tab, 1, 8, speed: 88)
  var player = start(tab, speed: 88)
  player.stop_at(5600)
  for (slider, across) in [(css(".stretch [role=group]"), 0.55), ("Speed", 0.95)] {
    expect slide(tab, slider, across, straight_up)
    expect ["First beat", "Last beat", "Speed"].map(it => tab.value(it)) == ["1", "8", "88"]
    expect note(tab).starts_with("I heard 1 round")
  }
}

test "a tap or a sideways drag sets a dial or Tempo, and one Undo takes it back" {
  set_time_limit(120s)
  tab = open_on_phone()
  moves: List<(F64, F64)> = each([], [(-10.0, 0.0)], [(40.0, 3.0), (-20.0, 30.0)])
  for i, slider in ["Talkativeness", "Syncopation", "Tempo"] {
    before = settings(tab)
    expect not slide(tab, slider, 0.2, moves)
    expect settings(tab)[i] < before[i]
    tab.press("ctrl+z")
    expect settings(tab) == before and tenant_part(tab) == first_answer and tab.is_disabled("Undo")
  }
}
