import test_tabs { BrowserTab, css, open_tab, wait }
import ../test_helpers/controls { press_all }
import ../test_helpers/reading { first_answer, first_pattern, player_part, tenant_part }

with test_tabs

fn knock_steps(tab: BrowserTab) -> List<Int> {
  var steps = List<Int>()
  for step, symbol in tenant_part(tab).bytes {
    if symbol != '-' { steps.push(step) }
  }

  steps
}

test "the tally counts the knocks in the score" {
  tab = open_tab("/")
  expect tab.texts(css(".tally")) == ["8 knocks, 7 between the beats"]
  expect tab.texts(css(".reading")) == ["at most 8 knocks", "on the beat or off"]
}

test "the talkativeness dial limits the knocks" {
  tab = open_tab("/")
  for (limit, reading) in [
    (0, "no knocks at all"), (1, "at most 1 knock"), (12, "at most 12 knocks"),
  ] {
    tab.type("Talkativeness", "{limit}")
    expect knock_steps(tab).size == limit
    expect tab.is_visible(reading)
  }
}

test "the page says why the tenant stops short, and only when it does" {
  (pattern, syncopation, knocks, reason) = each(
    ("--------------------------------", 5, 0, "there's no stroke to borrow"),
    ("BBBBBBBBBBBBBBBB--BBBBBBBBBBBBBB", 5, 2, "there's no gap left to knock in"),
    ("BBBBBBBBBBBBBBBB--BBBBBBBBBBB-BB", 0, 2, "it's too square for the gaps left"),
    ("BBBBBBBBBBBBBBBB--BBBB-BBBBBB-BB", 5, 3, "more lone knocks would be babble"),
  )

  tab = open_tab("/#{pattern}.88.0.{syncopation}.0")
  tab.type("Talkativeness", "16")
  expect knock_steps(tab).size == knocks
  expect tab.texts(css(".shortfall")) == ["Stops short: {reason}."]
  tab.type("Talkativeness", "{knocks}")
  expect not tab.has_text(css(".dials"), "Stops short")
}

test "a linked answer that has room for more doesn't blame the rules" {
  tab = open_tab("/#{first_pattern}.88.8.5.0")
  expect tab.texts(css(".shortfall")) == ["Stops short: this answer was kept as it was."]
  tab.click("Ask again")
  expect not tab.has_text(css(".dials"), "Stops short")
}

test "the syncopation dial moves the knocks off the beats" {
  tab = open_tab("/")
  tab.type("Syncopation", "0")
  expect knock_steps(tab).count(step => step % 4 == 0) == 3
  tab.type("Syncopation", "10")
  expect knock_steps(tab).count(step => step % 4 == 0) <= 1
  expect tab.count(css(".beat .knock.accented")) == 0
}

test "Ask again gives another answer to the same pattern" {
  tab = open_tab("/")
  var before: Text = first_answer
  for _ in 0..6 {
    tab.click("Ask again")
    expect tenant_part(tab) != before
    before = tenant_part(tab)
  }

  expect player_part(tab) == first_pattern
}

test "Ask again says so if there's no other answer" {
  tab = open_tab("/")
  tab.type("Talkativeness", "0")
  tab.click("Ask again")
  expect tab.has_text(css(".toast"), "can't think of another answer")
}

test "a needle points to the end that it's turned to" {
  tab = open_tab("/")
  tab.type("Talkativeness", "0")
  tab.type("Syncopation", "10")
  wait(1s)
  (needles, hubs) = (tab.bounding_boxes(css(".needle")), tab.bounding_boxes(css(".hub")))
  expect needles[0].x < hubs[0].x - 40.0
  expect needles[1].x + needles[1].width > hubs[1].x + hubs[1].width + 40.0
}

// The step that each reply comes in on, and its number of knocks.
fn replies(tab: BrowserTab) -> List<(Int, Int)> {
  (part, steps) = (tenant_part(tab), knock_steps(tab))
  starts = steps.filter(step => part[step] is 'B' | 'S')
  starts.map(start => {
    end = starts.first_where(other => other > start) else 32
    (start, steps.count(step => start <= step < end))
  })
}

test "a square, talkative tenant doesn't babble, however often it's asked" {
  set_time_limit(120s)
  tab = open_tab("/")
  press_all(tab, ["Grooves", "Shave and a haircut"], way: :mouse)
  tab.type("Talkativeness", "16")
  tab.type("Syncopation", "0")
  for presses in 0..=20 {
    if presses > 0 { tab.press_in("Ask again", "enter") }
    shown = replies(tab)
    expect shown.filter(((start, _)) => start % 2 == 1) == []
    expect shown.any(((_, knocks)) => knocks >= 2)
    for bar in 0..2 {
      expect shown.count(((start, knocks)) => knocks == 1 and start / 16 == bar) <= 1
    }

    expect knock_steps(tab).size < 16
  }
}

test "pins stay where the tenant wouldn't come in, and count as its lone knocks" {
  tab = open_tab(
    "/#B-SSB-SSB-SS----B-SSB-SSB-SSB-SS.88.16.5.0.p8_12_12_16_8.p0_4_5_6_0.p4_8_9_10_7"
  )
  pins: List<(Int, Int)> = [(5, 1), (9, 1), (12, 3)]
  expect replies(tab) == pins and tab.count(css(".answer[aria-pressed=true]")) == 3
  tab.type("Syncopation", "0")
  expect replies(tab) == pins
  tab.type("Syncopation", "5")
  shown = replies(tab)
  expect shown.size == 4 and shown[..3] == pins
  expect shown[3].0 >= 16 and shown[3].1 == 1
}

test "each dial's focus ring is clear of the words under it, at any width" {
  set_time_limit(120s)
  ring = 5.0  // Its offset and its width, in dials.css.
  tab = open_tab("/")
  for width in [320, 390, 700, 900, 1280] {
    tab.resize(width, 800)
    words = tab.bounding_boxes(css(".ends"))
    for i, face in tab.bounding_boxes(css(".face")) {
      expect words[i].y - (face.y + face.height + ring) >= 2.0
    }
  }
}
