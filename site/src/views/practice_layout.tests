// What's in view during a practice, by practice_layout.css and the panel's scrolling.
import test_tabs { BoundingBox, BrowserTab, css, open_tab, wait }
import ../sound/speaker { Speaker }
import ../test_helpers/controls { open_by_touch }
import ../test_helpers/listening { FakeSpeaker }
import ../test_helpers/practicing { counted_in, set_up, tally }

// Chromium's own speaker has a delay, which would put a tap on the first step in the count-in.
with test_tabs, Speaker = FakeSpeaker {}

// The page scrolls by whole pixels, and a row's edge needn't be on one. So a row that has been
// scrolled up against the dock may be under it by this much.
const scroll_rounding = 0.5

// Each match is whole on a screen of this size, and none is over another.
fn expect_in_view(tab: BrowserTab, selectors: [Str], width: Int, height: Int) {
  var boxes = List<BoundingBox>()
  for selector in selectors { boxes.append(tab.bounding_boxes(css(selector))) }

  expect boxes.filter(box => box.x < 0.0 or box.x + box.width > F64(width)) == []
  expect boxes.filter(box => box.y < 0.0 or box.y + box.height > F64(height)) == []
  for i, box in boxes {
    inside = BoundingBox {
      ..box,
      y: box.y + scroll_rounding,
      height: box.height - 2.0 * scroll_rounding,
    }

    expect boxes[..i].filter(other => other.overlaps(inside)) == []
  }
}

// `part` matches the lanes or the cells of the part that's being practiced.
fn expect_practice_in_view(tab: BrowserTab, part: Str, width: Int, height: Int) {
  expect_in_view(tab, [".pad", ".progress", part, ".marks"], width, height)
  expect not tab.overflows_horizontally(css("html"))
}

test "either way up, a phone shows both pads, all eight beats of either part and the tally at once" {
  set_time_limit(180s)
  tab = open_tab("/")
  (width, height) = each((390, 800), (844, 390), (667, 375))
  tab.resize(width, height)
  set_up(tab, 1, 8, speed: 150)
  tab.tap("Start practice")
  for (part, lanes, ending) in [
    ("My part", ".player-part", "10 missed"),
    ("Tenant's part", ".tenant-part", "8 missed, 1 extra"),
  ] {
    // Sideways, reaching for a part that's already chosen would only scroll the score away.
    if tab.attribute(part, "aria-pressed") == "false" { tab.tap(part) }
    var player = counted_in(tab, speed: 150)
    player.wait_until(0)
    tab.tap("Thump the bass")
    player.wait_until(3300)
    expect tally(tab).ends_with(ending)
    expect_practice_in_view(tab, lanes, width, height)
    expect_in_view(tab, [".round-tally", ".start", ".pad"], width, height)
  }

  tab.tap("Stop practice")
  expect_in_view(tab, [".review", ".start"], width, height)
}

test "starting from the foot of the page brings the part back into view" {
  set_time_limit(120s)
  tab = open_tab("/")
  (width, height) = each((390, 800), (844, 390))
  tab.resize(width, height)
  tab.focus(css(".reply:last-child button:last-child"))
  tab.press("p")
  expect_practice_in_view(tab, ".player-part", width, height)
}

test "turning the phone in the middle of a practice keeps the part in view" {
  set_time_limit(120s)
  tab = open_tab("/")
  tab.resize(390, 844)
  tab.press("p")
  for (width, height) in [(844, 390), (390, 844)] {
    tab.resize(width, height)
    wait(100ms)
    expect_practice_in_view(tab, ".player-part", width, height)
  }
}

test "practice's controls are whole and apart, at any width" {
  set_time_limit(180s)
  tab = open_tab("/")
  tab.click("Practice")
  for width in [320, 390, 639, 700, 819, 900, 1280] {
    tab.resize(width, 2000)
    expect not tab.overflows_horizontally(css("html, #practice, .setting"))
    controls = [
      ".segmented",
      ".stretch [role=group]",
      ".speed input",
      ".setting",
      ".work-up",
      ".start",
    ]
    expect_in_view(tab, controls, width, 2000)
  }
}

const parts: List<(Text, Text)> = [
  ("My part", ".player-part .cell"), ("Tenant's part", ".tenant-part .cell"),
]

test "a tablet shows both pads, either part and the tally at once, sideways and then upright" {
  set_time_limit(180s)
  (width, height) = each((1024, 768), (1133, 744), (1180, 740), (1280, 800), (960, 600))
  tab = open_by_touch(width, height)
  tab.tap("Practice")
  for (part, cells) in parts {
    tab.resize(width, height)
    for button in [part[..], "Start practice"] { tab.tap(button) }
    expect_practice_in_view(tab, cells, width, height)
    tab.resize(height, width)
    wait(500ms)
    expect_practice_in_view(tab, cells, height, width)
    tab.tap("Stop practice")
  }
}

test "any touch screen shows both pads, either part and a round's tally at once, either way up" {
  set_time_limit(240s)
  (part, cells) = each(parts)
  tab = open_by_touch(390, 800)
  set_up(tab, 1, 8, speed: 150, part: part)
  tab.tap("Start practice")
  wait(5200ms)
  expect tally(tab).starts_with("Round 1:")

  // These are on each side of every size where the layout changes.
  for short in [320, 375, 499, 500, 600, 639, 640, 700, 819, 820, 1024] {
    for long in [568, 639, 640, 819, 820, 1024, 1920] {
      if long <= short { continue }
      for (width, height) in [(long, short), (short, long)] {
        tab.resize(width, height)
        wait(10ms)
        expect_practice_in_view(tab, cells, width, height)
      }
    }
  }
}

// How the page is arranged, in a player's words.
fn arrangement(tab: BrowserTab, height: Int) -> List<Text> {
  (drum, bars) = (tab.bounding_box(css(".drum")), tab.bounding_boxes(css(".bar")))
  is_docked = drum.x == 0.0 and (drum.y + drum.height).round() == F64(height)
  [
    ("docked pads", is_docked),
    ("drum", tab.is_visible(css(".drum > svg"))),
    ("ribbons", tab.is_visible(css(".first .ribbons"))),
    ("my part", tab.is_visible(css(".first .player-part"))),
    ("tenant's part", tab.is_visible(css(".first .tenant-part"))),
    ("side by side", bars[0].y == bars[1].y),
  ]
    .filter(((_, is_so)) => is_so)
    .map(((words, _)) => "{words}")
}

test "each kind of screen has its own layout for practice, until Stop" {
  set_time_limit(180s)
  (is_touch, width, height, practicing) = each(
    (false, 1280, 800, "drum, ribbons, my part, tenant's part, side by side"),
    (true, 1280, 800, "docked pads, ribbons, my part, tenant's part, side by side"),
    (true, 390, 800, "docked pads, my part, tenant's part"),
    (true, 667, 375, "docked pads, my part, tenant's part, side by side"),
    (true, 360, 600, "docked pads, tenant's part"),
  )

  tab = if is_touch { open_by_touch(width, height) } else { open_tab("/") }
  tab.resize(width, height)
  before = arrangement(tab, height)
  expect before[..4] == ["drum", "ribbons", "my part", "tenant's part"]
  set_up(tab, 1, 8, part: "Tenant's part")
  tab.press_in("Start practice", "enter")
  expect arrangement(tab, height).join(", ") == practicing
  tab.press_in("Stop practice", "enter")
  expect arrangement(tab, height) == before
}
