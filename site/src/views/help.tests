import test_tabs { css, open_tab }

with test_tabs

test "the help gives the tenant's rules and the keys" {
  tab = open_tab("/")
  tab.click("How it works")
  expect tab.count(css("dialog ol li")) == 4 and tab.has_text(css("dialog"), "Play or stop")
  tab.click("Close")
  expect tab.count(css("dialog")) == 0
}

test "the help explains practice" {
  tab = open_tab("/")
  tab.click("How it works")
  for words in ["a part, a stretch and a speed", "within 50 ms", "Work up", "Practice or stop"] {
    expect tab.has_text(css("dialog"), words)
  }
}
