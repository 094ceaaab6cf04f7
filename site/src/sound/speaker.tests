import test_tabs { css, open_tab, role, wait }

test "a real browser takes every note without complaint" with test_tabs {
  set_time_limit(120s)
  tab = open_tab("/")

  // Asking about layout moves the test to Chromium, which has Web Audio.
  expect tab.bounding_box("Play").width > 0.0
  tab.click("Hear Click")
  tab.click("Play")
  wait(6s)
  expect tab.count(css(".playhead")) == 1
  expect tab.texts(role(:alert)).all(text => text.is_empty())
}
