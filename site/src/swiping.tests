// What a finger does to the page, and what it leaves alone when it scrolls.
import random
import test_tabs { BrowserTab, css, wait }
import ./sound/speaker { Speaker }
import ./test_helpers/controls { open_by_touch }
import ./test_helpers/listening { FakeSpeaker }
import ./test_helpers/practicing { note, set_up, start }
import ./test_helpers/reading { first_answer, settings, sliders, tenant_part }

with test_tabs, Speaker = FakeSpeaker {}

// Puts a finger this share of the way across the target, and slides it by each of the moves in
// turn. Says whether the page scrolled.
fn slide(tab: BrowserTab, target: Str, across: F64, moves: [(F64, F64)]) -> Bool {
  box = tab.bounding_box(target)
  slide_from(tab, target, box.width * across, box.height / 2.0, moves)
}

fn slide_from(tab: BrowserTab, target: Str, x: F64, y: F64, moves: [(F64, F64)]) -> Bool {
  tab.finger_down(target, x, y)
  top = tab.bounding_box(css("main")).y
  for (right, down) in moves { tab.finger_move(target, x + right, y + down) }
  tab.finger_up()
  tab.bounding_box(css("main")).y != top
}

const straight_up: List<(F64, F64)> = [(0.0, -200.0)]

test "a swipe from a dial or from Tempo scrolls the page, and changes nothing" {
  set_time_limit(120s)
  tab = open_by_touch(390, 800)
  for (slider, across) in [("Tempo", 0.95), ("Talkativeness", 0.2), ("Syncopation", 0.95)] {
    expect slide(tab, slider, across, straight_up)
    expect settings(tab) == [88, 8, 5] and tenant_part(tab) == first_answer
    expect tab.is_disabled("Undo") and tab.stored(:unsent, "saves") is none
  }
}

test "a swipe from Stretch or from Speed leaves the practice and its note" {
  set_time_limit(120s)
  tab = open_by_touch(390, 800)
  set_up(tab, 1, 8, speed: 88)
  var player = start(tab, speed: 88)
  player.stop_at(5600)
  for (slider, across) in [(css(".stretch [role=group]"), 0.55), ("Speed", 0.95)] {
    expect slide(tab, slider, across, straight_up)
    expect ["First beat", "Last beat", "Speed"].map(it => tab.value(it)) == ["1", "8", "88"]
    expect note(tab).starts_with("I heard 1 round")
  }
}

test "a tap or a sideways drag sets a dial or Tempo, and one Undo takes it back" {
  set_time_limit(120s)
  tab = open_by_touch(390, 800)
  moves: List<(F64, F64)> = each([], [(-10.0, 0.0)], [(40.0, 3.0), (-20.0, 30.0)])
  for i, slider in sliders {
    before = settings(tab)
    expect not slide(tab, slider, 0.2, moves)
    expect settings(tab)[i] < before[i]
    tab.press("ctrl+z")
    expect settings(tab) == before and tenant_part(tab) == first_answer and tab.is_disabled("Undo")
  }
}

test "a tap, a sideways drag, the mouse and the keys set Stretch and Speed, even after a swipe" {
  set_time_limit(120s)
  tab = open_by_touch(390, 800)
  set_up(tab, 1, 8, speed: 88)
  way = each("tap", "drag", "mouse", "keys")
  for (slider, setting) in [("Last beat", "8"), ("Speed", "88")] {
    expect slide(tab, slider, 0.2, [(0.0, -60.0)]) and tab.value(slider) == setting
    match way {
      "tap" => expect not slide(tab, slider, 0.2, [])
      "drag" => expect not slide(tab, slider, 0.95, [(-100.0, 0.0), (-170.0, 0.0)])
      "keys" => tab.press_in(slider, "left")
      else => {
        width = tab.bounding_box(slider).width
        tab.point_at(slider, width - 8.0, 8.0)
        tab.pointer_down()
        tab.point_at(slider, width * 0.2, 8.0)
        tab.pointer_up()
      }
    }

    expect (tab.value(slider).to_int() else 999) < (setting.to_int() else 0)
  }

  expect tab.texts(css(".speed .setting")) == ["{tab.value("Speed")} bpm"]
  expect tab.texts(css(".stretch .setting")) != ["bar 1, beat 1 to bar 2, beat 4"]
}

// Straight, slanting, right on the diagonal, and setting off a little to one side.
const swipes: List<List<(F64, F64)>> = [
  [(0.0, -60.0)],
  [(15.0, -60.0)],
  [(-25.0, -25.0)],
  [(12.0, 0.0), (12.0, -60.0)],
]

// All that a swipe has to leave alone. The saves have the duet. Strokes are missed as time goes by,
// so those are left out.
fn state_of(tab: BrowserTab) -> List<Text> {
  ["First beat", "Last beat", "Speed"].map(slider => tab.value(slider)) + [
    settings(tab).map(setting => "{setting}").join(" "),
    "{tab.is_disabled("Undo")} {tab.is_disabled("Redo")} {tab.stored(:unsent, "saves") else ""}",
    "{note(tab)} {tab.count(css(".mark")) - tab.count(css(".mark .missed"))}",
  ]
}

type Doing = reading_the_note | tapping_it_in | practicing

test "whatever control a swipe begins on, it changes nothing if the page scrolls" {
  set_time_limit(240s)
  doing = each(Doing.all)
  var dice = random.new(Int(doing))
  tab = open_by_touch(1024, 1000)
  set_up(tab, 2, 7, speed: 150)
  var player = start(tab, speed: 150)
  player.wait_until(2500)
  if doing != :practicing { player.stop_at(2500) }
  if doing == :tapping_it_in { tab.press("r") }
  wait(3s)

  // One cell stands for the rest of the score and the cards.
  controls = css("input, button:not(.cell, .answer, .reply *), #cell-bass-1")
  var scrolls = 0
  for i in 0..tab.count(controls) {
    tab.scroll_by(css(".score"), 0.0, -2000.0)

    // A pad's tap can change the part, which takes away the note and its button.
    boxes = tab.bounding_boxes(controls)
    box = boxes.get(i) else break
    page = tab.bounding_box(css("main"))
    x = box.x - page.x + box.width * (0.1 + 0.8 * dice.float())
    y = box.y - page.y + box.height / 2.0
    before = state_of(tab)
    if slide_from(tab, css("main"), x, y, swipes[dice.below(swipes.size)]) {
      scrolls += 1
      expect state_of(tab) == before
    }
  }

  expect scrolls >= 20
}
