import test_tabs { css, open_tab }

with test_tabs

test "the page fits a phone, a tablet and a laptop, with Play on the first screen" {
  set_time_limit(120s)
  tab = open_tab("/")
  for width in [320, 390, 700, 900, 1280] {
    tab.resize(width, 800)
    expect not tab.overflows_horizontally(css("html"))
    expect tab.bounding_box("Play").y < 700.0
  }
}

test "a dial's needle can be dragged from anywhere on its face" {
  set_time_limit(120s)
  tab = open_tab("/")
  tab.point_at("Talkativeness", 50.0, 20.0)
  tab.pointer_down()
  tab.point_at("Talkativeness", 300.0, 60.0)
  tab.pointer_up()
  expect tab.is_visible("at most 16 knocks")
}

test "the page stands up to someone who presses everything" {
  set_time_limit(180s)
  open_tab("/").run_random_steps(40)
}

test "the tempo slider shows in a narrow window" {
  set_time_limit(120s)
  tab = open_tab("/")
  tab.resize(500, 800)
  expect tab.bounding_box("Tempo").width >= 80.0
}
