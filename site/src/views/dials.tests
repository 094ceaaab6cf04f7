import test_tabs { BrowserTab, css, open_tab, wait }
import ../reading { first_answer, first_pattern, player_part, tenant_part }

with test_tabs

fn knock_steps(tab: BrowserTab) -> List<Int> {
  var steps = List<Int>()
  for step, symbol in tenant_part(tab).bytes {
    if symbol != '-' { steps.push(step) }
  }

  steps
}

test "the tally counts the knocks in the score" {
  tab = open_tab("/")
  expect tab.texts(css(".tally")) == ["8 knocks, 7 between the beats"]
  expect tab.texts(css(".reading")) == ["at most 8 knocks", "on the beat or off"]
}

test "the talkativeness dial limits the knocks" {
  tab = open_tab("/")
  for (limit, reading) in [
    (0, "no knocks at all"), (1, "at most 1 knock"), (12, "at most 12 knocks"),
  ] {
    tab.type("Talkativeness", "{limit}")
    expect knock_steps(tab).size == limit
    expect tab.is_visible(reading)
  }
}

test "the syncopation dial moves the knocks off the beats" {
  tab = open_tab("/")
  tab.type("Syncopation", "0")
  expect knock_steps(tab).count(step => step % 4 == 0) == 3
  tab.type("Syncopation", "10")
  expect knock_steps(tab).count(step => step % 4 == 0) <= 1
  expect tab.count(css(".beat .knock.accented")) == 0
}

test "Ask again gives another answer to the same pattern" {
  tab = open_tab("/")
  var before: Text = first_answer
  for _ in 0..6 {
    tab.click("Ask again")
    expect tenant_part(tab) != before
    before = tenant_part(tab)
  }

  expect player_part(tab) == first_pattern
}

test "Ask again says so if there's no other answer" {
  tab = open_tab("/")
  tab.type("Talkativeness", "0")
  tab.click("Ask again")
  expect tab.has_text(css(".toast"), "can't think of another answer")
}

test "a needle points to the end that it's turned to" {
  tab = open_tab("/")
  tab.type("Talkativeness", "0")
  tab.type("Syncopation", "10")
  wait(1s)
  (needles, hubs) = (tab.bounding_boxes(css(".needle")), tab.bounding_boxes(css(".hub")))
  expect needles[0].x < hubs[0].x - 40.0
  expect needles[1].x + needles[1].width > hubs[1].x + hubs[1].width + 40.0
}
