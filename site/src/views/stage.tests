import test_tabs { css, open_tab }

test "the tenant's note follows the pattern" with test_tabs {
  tab = open_tab("/")
  expect tab.texts(css("blockquote"))
    == ["I heard figure A twice through the wall. Thank you for the 3 open spaces."]
  tab.click("Bass on bar 2, beat 3")
  expect tab.has_text(css("blockquote"), "the 4 open spaces")
}
