import test_tabs { BrowserTab, css, open_tab, wait }
import ./test_helpers/controls { press_all }
import ./test_helpers/reading { reply_b }

with test_tabs

const no_answer = "can't think of another answer"

fn open_with_shy_tenant() -> BrowserTab {
  tab = open_tab("/")
  tab.type("Talkativeness", "0")
  tab
}

test "a message that's given again shows once, beside any that differ" {
  tab = open_with_shy_tenant()
  for _ in 0..3 {
    tab.press_in("Copy a link", "enter")
    tab.visit("/#nonsense")
    tab.press_in("Ask again", "enter")
  }

  expect tab.count(css(".toast")) == 3 and tab.is_focused("Ask again")
  for text in ["Copied a link", "That link is damaged", no_answer] {
    expect tab.count(css(".toast"), showing: text) == 1
  }
}

test "a repeated message gets its full time" {
  tab = open_with_shy_tenant()
  tab.press("a")
  wait(4s)
  tab.press("a")
  wait(4s)
  expect tab.count(css(".toast"), showing: no_answer) == 1
  wait(2s)
  expect tab.count(css(".toast")) == 0
}

test "a repeated message leaves an offer to unpin alone" {
  tab = open_tab("/")
  tab.press_in(reply_b, "enter")
  press_all(tab, ["Clear", "Copy a link", "Copy a link"])
  expect tab.count(css(".toast")) == 2 and tab.is_visible("Unpin it and go ahead")
}

test "the page says just once that it couldn't save" {
  tab = open_tab("/")
  tab.set_storage_full(true)
  for _ in 0..3 { tab.press("a") }
  expect tab.screen().split_text("couldn't be saved").list().size == 2
}
