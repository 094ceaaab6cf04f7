import test_tabs { BrowserTab, css, open_tab, wait }
import ./test_helpers/reading {
  first_answer, first_pattern, is_still_pinned, player_part, reply_b, tenant_part,
}

with test_tabs

fn open_with_pin() -> BrowserTab {
  tab = open_tab("/")
  tab.click(reply_b)
  tab
}

test "pinning and unpinning change no knock" {
  tab = open_with_pin()
  expect tenant_part(tab) == first_answer and is_still_pinned(tab)
  tab.click(reply_b)
  expect tenant_part(tab) == first_answer and not is_still_pinned(tab)
}

test "a pinned reply stays put while the rest adapts" {
  tab = open_with_pin()
  tab.type("Syncopation", "10")
  tab.click("Ask again")
  tab.click("Bass on bar 1, beat 2")
  tab.click("Slap on bar 2, beat 2&")
  tab.type("Talkativeness", "14")
  expect is_still_pinned(tab)
  expect tenant_part(tab)[..16] != first_answer[..16]
}

test "the talkativeness dial stops at the pinned knocks" {
  tab = open_with_pin()
  for _ in 0..2 {
    tab.type("Talkativeness", "0")
    expect tab.value("Talkativeness") == "3" and tab.is_visible("held at 3 by your pins")
  }

  expect tenant_part(tab) == "----------------------B--bs-----"
}

test "an accent on a pinned knock is refused until the player lets the pin go" {
  tab = open_with_pin()
  tab.click("Slap on bar 2, beat 3e")
  tab.click("Accent on bar 2, beat 3e")
  expect player_part(tab)[25] == 's' and is_still_pinned(tab)
  expect tab.has_text(css(".toast"), "That would put an accent on a pinned knock.")
  expect tab.count(css(".answer.in-the-way")) == 1

  tab.click("Unpin it and go ahead")
  expect player_part(tab)[25] == 'S' and tenant_part(tab)[25] == '-'
  expect tab.count(css(".answer.in-the-way")) == 0
}

test "a pin's figure can't be rubbed out, and going ahead spares the other pins" {
  tab = open_with_pin()
  tab.click("Pin C shifted, on bar 1, beat 4e")
  tab.click("Slap on bar 2, beat 4&")
  expect player_part(tab) == first_pattern
  expect tab.has_text(css(".toast"), "That would take away a figure that a pinned reply borrows.")

  tab.click("Unpin it and go ahead")
  expect player_part(tab)[30] == '-' and is_still_pinned(tab)
}

test "the offer to unpin lapses in time, or as soon as anything else changes" {
  tab = open_with_pin()
  tab.click("Bass on bar 1, beat 3")
  tab.click("Bass on bar 1, beat 3")
  expect tab.count(css(".toast")) == 1
  if each(true, false) { tab.click("Ask again") } else { wait(11s) }
  wait(1s)
  expect tab.count(css(".toast")) == 0 and tab.count(css(".answer.in-the-way")) == 0
  expect player_part(tab) == first_pattern and is_still_pinned(tab)
}
