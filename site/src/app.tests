import test_tabs { css, open_tab, wait }

with test_tabs

test "the page fits a phone, a tablet and a laptop, with Play on the first screen" {
  set_time_limit(120s)
  tab = open_tab("/")
  for width in [320, 390, 700, 900, 1280] {
    tab.resize(width, 800)
    expect not tab.overflows_horizontally(css("html"))
    expect tab.bounding_box("Play").y < 700.0
  }
}

test "a laptop has room for the toolbar on one line" {
  set_time_limit(120s)
  tab = open_tab("/")
  tab.resize(1280, 800)
  expect tab.bounding_box(css(".toolbar")).height == tab.bounding_box("Play").height
}

test "a dial's needle can be dragged from anywhere on its face" {
  set_time_limit(120s)
  tab = open_tab("/")
  tab.point_at("Talkativeness", 50.0, 20.0)
  tab.pointer_down()
  tab.point_at("Talkativeness", 300.0, 60.0)
  tab.pointer_up()
  expect tab.is_visible("at most 16 knocks")
}

test "the page stands up to someone who presses everything" {
  set_time_limit(180s)
  open_tab("/").run_random_steps(40)
}

test "each slider and toolbar button is whole and wide enough to use, at any width" {
  set_time_limit(180s)
  tab = open_tab("/")
  for width in 320..=1000 by 20 {
    tab.resize(width, 800)
    sliders = tab.bounding_boxes(css("input[type=range]"))
    buttons = tab.bounding_boxes(css(".toolbar button"))
    expect sliders.size == 3 and sliders.filter(box => box.width < 80.0) == []
    expect buttons.size == 14 and buttons.filter(box => box.width < 24.0) == []

    controls = sliders + buttons
    for i, box in controls {
      expect 0.0 <= box.x and box.x + box.width <= F64(width)
      expect controls[..i].filter(other => other.overlaps(box)) == []
    }
  }
}

test "a practice stands up to someone who presses everything" {
  set_time_limit(180s)
  tab = open_tab("/")
  (width, height) = each((390, 800), (1280, 2000))
  tab.resize(width, height)
  tab.press("p")
  wait(9s)
  for _ in 0..30 {
    tab.run_random_steps(1)

    // When a reload leaves the page too short for its old scroll position, a step's own scrolling
    // is undone in mid-click, unless the wheel has been turned first, as a person would turn it.
    tab.scroll_by(css("html"), 0.0, -1.0)
  }
}
