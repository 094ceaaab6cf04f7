// Follows the example in README.md, and checks that the page shows what that says it does.
import test_tabs { BrowserTab, css, in_row, open_tab, wait }
import ./sound/speaker { Speaker }
import ./test_helpers/controls { press_all }
import ./test_helpers/listening { FakeSpeaker, heard }
import ./test_helpers/reading { player_part, tenant_part }

with test_tabs, Speaker = FakeSpeaker {}

const readme: [u8] = embed "../../README.md"

fn expect_score(tab: BrowserTab, mine: Str, tenants: Str) {
  expect (player_part(tab), tenant_part(tab)) == (mine.replace(" ", ""), tenants.replace(" ", ""))
  expect readme.contains("you     {mine}\n       tenant  {tenants}\n")
}

// What has sounded after the first `count` notes, without the times.
fn sounds_since(count: Int) -> Text {
  heard(skipping: count).map(it => "{it.cut(' ').0}").join(" ")
}

test "README.md's example runs as shown" {
  set_time_limit(120s)
  tab = open_tab("/")
  press_all(
    tab,
    [
      "Clear",
      "Bass on bar 1, beat 1",
      "Slap on bar 1, beat 1&",
      "Slap on bar 1, beat 1a",
      "Accent on bar 1, beat 1",
    ],
    way: :mouse,
  )

  var before = heard().size
  tab.click("Play")
  wait(5s)
  tab.click("Stop")
  expect_score(tab, "B-ss------------ ----------------", "----B-ss--B-s--- B-ss------------")
  (call, answer) = ("bass! slap slap", "low_knock! high_knock high_knock")
  expect sounds_since(before) == "{call} {answer} low_knock! high_knock {answer}"

  expect tab.texts(css(".figure")) == ["A"] and tab.count(css(".first .ribbon")) == 3
  expect tab.texts(css(".reply h3")) == ["A quoted", "A shortened", "A quoted"]
  before = heard().size
  tab.click(in_row("A shortened", "Hear both"))
  wait(5s)
  expect sounds_since(before) == "{call} low_knock! high_knock"

  press_all(tab, [css(".reply:first-child [aria-pressed]"), "Ask again"], way: :mouse)
  expect_score(tab, "B-ss------------ ----------------", "----B-ss-------- --------Ss--B-ss")
  expect tab.name_of(css(".answer[aria-pressed=true]")) == "Pin A quoted, on bar 1, beat 2"
}
