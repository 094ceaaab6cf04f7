import test_tabs { BrowserTab, css, open_tab, wait }
import ../test_helpers/reading { first_answer, tenant_part }

with test_tabs

// The steps whose cells line up with each match, as in "4-7".
fn spans(tab: BrowserTab, selector: Str) -> List<Text> {
  middles = tab.bounding_boxes(css(".bass-lane .cell")).map(cell => cell.x + cell.width / 2.0)
  tab.bounding_boxes(css(selector)).map(box => {
    "{middles.count(x => x < box.x)}-{middles.count(x => x < box.x + box.width) - 1}"
  })
}

test "brackets lie under the figures and over the answers" {
  tab = open_tab("/")
  expect tenant_part(tab) == first_answer
  expect tab.texts(css(".figure")) == ["A", "B", "A", "C"]
  expect spans(tab, ".figure") == ["0-3", "8-12", "16-19", "28-30"]
  expect tab.texts(css(".answer")) == ["A quoted", "C shifted", "B shifted"]
  expect spans(tab, ".answer") == ["4-7", "13-15", "22-26"]
}

test "a ribbon and the knocks have the color of the figure that they came from" {
  tab = open_tab("/")
  expect tab.attribute(css(".first .ribbon.color-1"), "d")
    == "M 8 0 C 8 6 22 4 22 10 h 5 C 27 4 13 6 13 0"
  expect tab.texts(css(".figure.color-2")) == ["C"]
  expect tab.name_of(css(".knock.accented.color-2")) == "High knock on bar 1, beat 4e"
}

test "a figure that crosses the bar line has a half in each bar" {
  set_time_limit(120s)
  tab = open_tab("/")
  for step in [0, 8, 11] { tab.click(css("#cell-bass-{step}")) }
  for step in [2, 3, 12, 15, 18, 19, 28, 30] { tab.click(css("#cell-slap-{step}")) }
  expect spans(tab, ".figure.runs-on") == ["15-15"]
  expect spans(tab, ".figure.runs-in") == ["16-16"]
}

test "the bars stay level when a pin's figure needs a second row of brackets" {
  tab = open_tab("/#b-ss------------b-ss------------.90.2.5.0.p0_3_4_7_0")
  expect spans(tab, ".figure") == ["0-3", "0-2", "16-19"]
  expect tab.bounding_box(css(".first .tenant-part")).y
    == tab.bounding_box(css(".second .tenant-part")).y
}

test "a shortened answer's ribbon leaves from just the strokes that it borrows" {
  tab = open_tab("/#b-ss------------b-ss------------.90.2.5.0.0_4_9_11_2")
  expect tab.texts(css(".reply h3")) == ["A shortened"]
  expect tab.attribute(css(".first .ribbon"), "d") == "M 2 0 C 2 6 9 4 9 10 h 2 C 11 4 4 6 4 0"
}

test "the stripes and the playhead line up with their steps" {
  set_time_limit(120s)
  tab = open_tab("/")
  expect spans(tab, ".lane:first-child .barred") == ["0-0", "8-8", "12-12", "16-16", "28-28"]
  tab.type("Tempo", "150")
  tab.click("Play")
  wait(1840ms)
  expect spans(tab, ".playhead") == ["17-17"]
}

test "on a phone, each bar says where the ribbons that leave it go" {
  tab = open_tab("/")
  expect tab.texts(css(".signpost")) == []
  tab.resize(390, 800)
  expect tab.texts(css(".first .signpost")) == ["B to bar 2", "C from bar 2"]
  expect tab.texts(css(".second .signpost")) == ["C to bar 1", "B from bar 1"]
}

test "a figure is signposted once, and only if a ribbon of its own crosses the bar line" {
  (replies, signposts) = each(
    ("0_4_4_8_0", List<Text>()),
    ("0_4_14_18_0", ["A to bar 2", "A from bar 1"]),
    ("0_4_20_24_0.0_4_26_28_2", ["A to bar 2", "A from bar 1"]),
  )

  tab = open_tab("/#b-ss----------------------------.90.8.5.0.{replies}")
  tab.resize(390, 800)
  expect tab.count(css(".reply")) > 0 and tab.texts(css(".signpost")) == signposts
}

test "the stretch that's chosen for practice is framed, and the rest is shaded" {
  tab = open_tab("/")
  expect tab.count(css(".stretch-frame")) == 0
  tab.click("Practice")
  expect spans(tab, ".stretch-frame") == ["0-15", "16-31"] and tab.count(css(".shade")) == 0
  tab.type("First beat", "2")
  tab.type("Last beat", "3")
  expect spans(tab, ".stretch-frame") == ["4-11"]
  expect spans(tab, ".shade") == ["0-3", "12-15", "16-31"]
}
