// "Repeat bar 1" on the page. music/repeating.tests has more of its rules.
import test_tabs { BrowserTab, css, open_tab, wait }
import ./sound/speaker { Speaker }
import ./test_helpers/controls { press_all }
import ./test_helpers/listening { FakeSpeaker, heard }
import ./test_helpers/practicing { counted_in, set_up, stage, start, tally }
import ./test_helpers/reading { first_answer, first_pattern, player_part, settings, tenant_part }

with test_tabs, Speaker = FakeSpeaker {}

const repeat = "Repeat bar 1"
const mine_twice = "B-ss----B--bS---".repeat(2)
const answer_twice = "----B-ss--------".repeat(2)
const two_replies = "0_4_4_8_0.8_13_22_27_8"

fn open_with(replies: Str) -> BrowserTab { open_tab("/#{first_pattern}.88.8.5.0.{replies}") }

fn parts(tab: BrowserTab) -> (Text, Text) { (player_part(tab), tenant_part(tab)) }

fn pinned(tab: BrowserTab) -> List<Text> {
  tab.texts(css(".reply:has([aria-pressed=true]) .spoken:nth-of-type(2) small"))
}

test "one press makes the bars alike, and the copy has its own bracket, card and ribbon" {
  tab = open_with(two_replies)
  expect tenant_part(tab) == "----B-ss--------------B--bs-----"
  tab.click(repeat)
  expect parts(tab) == (mine_twice, answer_twice)
  expect tab.texts(css(".reply h3")) == ["A quoted", "A quoted"]
  expect tab.texts(css(".reply:nth-child(2) small"))
    == ["You, from bar 2, beat 1", "Tenant, from bar 2, beat 2"]
  expect tab.name_of(css(".second .answer")) == "Pin A quoted, on bar 2, beat 2"
  expect tab.count(css(`.second .ribbon[d^="M 16 0"]`)) == 1
  expect settings(tab) == [88, 8, 5] and tab.is_disabled(repeat)
  expect tab.count(css(".toast")) == 0
}

test "a link, a reload and the downloaded loop all have the repeated duet" {
  set_time_limit(120s)
  tab = open_with(two_replies)
  press_all(tab, [repeat, "Copy a link", "Download the loop"])
  code = tab.copied()?.cut('#').1 else panic("no link was copied")
  friend = open_tab("/#{code}", browser: "friend")
  tab.reload()
  for page in [tab, friend] {
    expect parts(page) == (mine_twice, answer_twice) and settings(page) == [88, 8, 5]
    expect page.is_disabled(repeat)
  }

  by_hand = open_tab("/#{mine_twice}.88.8.5.0.0_4_4_8_0.16_20_20_24_16", browser: "other")
  by_hand.click("Download the loop")
  expect tab.downloads()[0].body == by_hand.downloads()[0].body
}

test "one Undo brings back the whole duet, and Redo repeats the bar again" {
  tab = open_with(two_replies)
  tab.press_in("Copy a link", "enter")
  (before, link) = (parts(tab), tab.copied())
  press_all(tab, [repeat, "Undo", "Copy a link"])
  expect parts(tab) == before and tab.copied() == link and not tab.is_disabled(repeat)
  tab.press_in("Redo", "enter")
  expect parts(tab) == (mine_twice, answer_twice)
}

test "a pin in bar 1 stays pinned, and its copy isn't" {
  tab = open_with("p{two_replies}")
  tab.click(repeat)
  expect parts(tab) == (mine_twice, answer_twice) and pinned(tab) == ["Tenant, from bar 1, beat 2"]
}

test "a reply that runs over the bar line goes" {
  tab = open_with("0_4_4_8_0.28_31_15_18_28")
  expect tenant_part(tab) == "----B-ss-------S-s--------------"
  tab.click(repeat)
  expect parts(tab) == (mine_twice, answer_twice)
}

test "when my bars are already alike, it repeats just the tenant's" {
  mine = "B-s-----S-------".repeat(2)
  tab = open_tab("/#{mine}.88.8.5.0.0_3_4_7_0.16_19_26_29_16")
  expect tenant_part(tab) == "----B-s-------------------B-s---"
  tab.click(repeat)
  expect parts(tab) == (mine, "----B-s---------".repeat(2))
}

test "with nothing to repeat the tenant answers afresh, and an empty bar 1 can't be repeated" {
  set_time_limit(120s)
  tab = open_with("8_13_22_27_8")
  tab.click(repeat)
  composed = open_tab("/#{mine_twice}.88.8.4.0", browser: "other")
  composed.type("Syncopation", "5")
  expect parts(tab) == parts(composed) and tab.count(css(".knock")) > 0
  tab.visit("/#----------------B-ss--------S-s-.88.8.5.0.16_20_20_24_16")
  expect player_part(tab) == "----------------B-ss--------S-s-" and tab.is_disabled(repeat)
}

test "the next edit or turn of a dial has the tenant compose" {
  set_time_limit(120s)
  tab = open_with(two_replies)
  tab.click(repeat)
  composed = open_tab("/#{mine_twice}.88.8.5.0", browser: "other")
  is_edit = each(true, false)
  for page in [tab, composed] {
    if is_edit { page.click("Bass on bar 2, beat 2") } else { page.type("Talkativeness", "9") }
  }

  expect parts(tab) == parts(composed) and not tab.is_disabled(repeat)
}

test "it's heard at once" {
  tab = open_with(two_replies)
  tab.type("Tempo", "150")
  tab.press_in("Play", "enter")
  wait(1500ms)
  tab.press_in(repeat, "enter")
  wait(1650ms)
  expect heard()[9..] == [
    "bass! 1600", "slap 1800", "slap 1900", "low_knock! 2000", "high_knock 2200", "high_knock 2300",
    "bass! 2400", "bass 2700", "slap! 2800",
  ]

  expect tab.value("Tempo") == "150"
}

test "a pin that it would break has to be let go first, and one Undo brings that back too" {
  (pin, reason) = each(
    ("p0_4_24_28_0", "That would put an accent on a pinned knock."),
    ("p28_31_13_16_28", "That would take away a figure that a pinned reply borrows."),
  )

  tab = open_with("0_4_4_8_0.{pin}")
  before = (parts(tab), pinned(tab))
  tab.click(repeat)
  expect (parts(tab), pinned(tab)) == before and tab.has_text(css(".toast"), reason)
  expect tab.count(css(".answer.in-the-way")) == 1
  tab.click("Unpin it and go ahead")
  expect parts(tab) == (mine_twice, answer_twice) and pinned(tab) == []
  tab.press_in("Undo", "enter")
  expect (parts(tab), pinned(tab)) == before
}

test "going ahead unpins just the replies in the way, and still says what was dropped" {
  tab = open_with("p0_4_4_8_0.p28_31_13_16_28.p0_4_24_28_0")
  before = (parts(tab), pinned(tab))
  tab.click(repeat)
  expect (parts(tab), pinned(tab)) == before and before.1.size == 3
  expect tab.texts(css(".answer.in-the-way")) == ["C shifted", "A quoted"]
  expect tab.name_of(css(".first .answer:not(.in-the-way)")) == "Pin A quoted, on bar 1, beat 2"
  expect tab.has_text(css(".toast"), "That would take away a figure that a pinned reply borrows.")

  tab.click("Unpin 2 replies and go ahead")
  expect parts(tab) == (mine_twice, answer_twice) and pinned(tab) == ["Tenant, from bar 1, beat 2"]
  expect tab.has_text(css(".toast"), "The tenant dropped what it had borrowed from your old bar 2.")
  tab.press_in("Undo", "enter")
  expect (parts(tab), pinned(tab)) == before
}

test "a message says when a rule has got in the way" {
  (replies, answer, message) = each(
    ("0_4_4_8_0.28_31_13_16_28", answer_twice, "borrowed from your old bar 2"),
    ("0_4_4_8_0.p8_13_22_27_8", "----B-ss--------------B--bs-----", "Pinned replies stay put"),
    ("0_4_4_8_0.0_4_13_16_0", "----B-ss-----B-s----B-ss--------", "too few knocks"),
  )

  tab = open_with(replies)
  before = pinned(tab)
  tab.click(repeat)
  expect parts(tab) == (mine_twice, answer) and pinned(tab) == before
  expect tab.count(css(".toast")) == 1 and tab.has_text(css(".toast"), message)
  expect settings(tab) == [88, 8, 5] and tab.is_disabled(repeat)
}

test "practice carries on if its strokes are the same, and otherwise starts over" {
  set_time_limit(120s)
  tab = open_with(two_replies)
  tab.set_frame_rate(4)
  set_up(tab, 1, 4)
  var player = start(tab)
  player.wait_until(4100)
  tab.press_in(repeat, "enter")
  expect player_part(tab) == mine_twice
  expect (tally(tab), stage(tab)) == ("Round 1: 6 missed", "Round 2 at 60 bpm")

  tab.press_in("Undo", "enter")
  tab.type("Last beat", "8")
  player = counted_in(tab)
  player.wait_until(8100)
  expect tally(tab) == "Round 1: 11 missed"
  tab.press_in(repeat, "enter")
  expect (tally(tab), stage(tab)) == ("no round", "Counting in at 60 bpm")
  player = counted_in(tab)
  player.wait_until(8100)
  expect tally(tab) == "Round 1: 12 missed"
}

test "it's beside Clear at any width, and the keys still work once it has disabled itself" {
  set_time_limit(120s)
  tab = open_tab("/")
  for width in [320, 390, 844, 1280] {
    tab.resize(width, 800)
    expect tab.bounding_box(repeat).y == tab.bounding_box("Clear").y
  }

  tab.focus("Clear")
  for key in ["tab", each("enter", "space")] { tab.press(key) }
  expect parts(tab) == (mine_twice, answer_twice) and tab.is_disabled(repeat)
  tab.press("ctrl+z")
  expect parts(tab) == (first_pattern, first_answer)
}
