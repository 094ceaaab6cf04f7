import test_tabs { css, in_row, open_tab, wait }
import ../sound/speaker { Speaker }
import ../test_helpers/listening { FakeSpeaker, heard }

with test_tabs, Speaker = FakeSpeaker {}

test "a card says what was borrowed, from where and to where" {
  tab = open_tab("/")
  expect tab.texts(css(".reply h3")) == ["A quoted", "C shifted", "B shifted"]
  expect tab.texts(css(".reply.color-1 small"))
    == ["You, from bar 1, beat 3", "Tenant, from bar 2, beat 2&"]
  expect tab.texts(css(".reply.color-1 .said")).join(" ") == "boom · · boom tak knock · · knock tik"
  expect tab.texts(css(".reply.color-1 .count")).join("") == "3e&a4&a3e&"
}

test "a card pins its own reply" {
  tab = open_tab("/")
  tab.click(in_row("C shifted", "Pin"))
  expect tab.name_of(css(".answer[aria-pressed=true]")) == "Pin C shifted, on bar 1, beat 4e"
}

test "Hear both plays the figure and then the answer, keeps their places in the beat, and stops" {
  tab = open_tab("/")
  tab.type("Tempo", "150")
  tab.click(in_row("C shifted", "Hear both"))
  wait(5s)
  expect heard() == ["slap! 0", "slap 200", "high_knock! 500", "high_knock 700"]
  expect tab.count(css(".playhead")) == 0
}

test "Hear both follows a new tempo, though not in the middle of its pause" {
  (time, expected) = each(
    (50ms, ["slap! 0", "slap 400", "high_knock! 1300", "high_knock 1900"]),
    (350ms, ["slap! 0", "slap 200", "high_knock! 500", "high_knock 1100"]),
  )

  tab = open_tab("/")
  tab.type("Tempo", "150")
  tab.click(in_row("C shifted", "Hear both"))
  wait(time)
  tab.type("Tempo", "50")
  wait(5s)
  expect heard().join(", ") == expected.join(", ")
}

test "Hear both stops if its reply goes" {
  tab = open_tab("/")
  tab.click(in_row("C shifted", "Hear both"))
  wait(100ms)
  tab.type("Talkativeness", "0")
  wait(5s)
  expect heard() == ["slap! 0"]
}

test "a reply and its own figure light up under the pointer, and as it's played" {
  tab = open_tab("/")
  tab.hover(css(".reply.color-2"))
  expect tab.texts(css(".figure.lit")) == ["C"]
  tab.click("Play")
  wait(1s)
  expect tab.texts(css(".figure.lit")) == ["A"] and tab.texts(css(".lit h3")) == ["A quoted"]
}

test "Hear both doesn't play on from a place that its figure has left" {
  tab = open_tab("/")
  tab.press_in(in_row("A quoted", "Pin"), "enter")
  tab.press_in(in_row("A quoted", "Hear both"), "enter")
  tab.press_in("Bass on bar 1, beat 1&", "enter")
  wait(5s)
  expect heard() == ["bass! 0"]
}

test "whatever is edited meanwhile, Hear both plays just its figure and its answer, or stops" {
  set_time_limit(120s)
  both: List<Text> = [
    "bass! 0", "slap 200", "slap 300", "low_knock! 400", "high_knock 600", "high_knock 700",
  ]

  (lane, step, pause) = (each("bass", "slap"), each(0..6), each(50ms, 250ms))
  tab = open_tab("/#B-ss------------B-ss------------.150.3.5.0.p0_4_4_8_0")
  tab.press_in("Hear both", "enter")
  wait(pause)
  tab.press_in(css("#cell-{lane}-{step}"), "enter")
  wait(2s)
  expect heard() == both[..min(heard().size, both.size)]

  is_outside_figure = step >= 4
  if is_outside_figure { expect heard() == both }
}

test "a reply that went from under the pointer isn't lit when it comes back" {
  tab = open_tab("/")
  tab.hover(css(".answer.color-1"))
  tab.press_in("Talkativeness", "home")
  tab.hover("Play")
  tab.press("ctrl+z")
  expect tab.count(css(".answer")) == 3 and tab.texts(css(".answer.lit")) == []
}

test "as the duet changes, what's lit is just the reply under the pointer" {
  set_time_limit(180s)
  tab = open_tab("/")
  tab.resize(1280, 1400)
  target = each(".answer", ".reply")
  for color in 0..3 {
    for (place, key) in [(css("{target}.color-{color}"), "a"), (css("h1"), "ctrl+z")] {
      tab.hover(place)
      for _ in 0..4 {
        tab.press(key)
        wait(300ms)
        expect tab.count(css(".reply.lit")) == tab.count(css("{target}:hover"))
        expect tab.count(css("{target}.lit:hover")) == tab.count(css("{target}:hover"))
      }
    }
  }
}
