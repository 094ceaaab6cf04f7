// Works the page's controls at random, and checks the four rules on what's shown and heard. The
// proofs end at the Duet, and can't tell if a control starts a new one or a view misreads it.
import random
import test_tabs { BrowserTab, css, open_tab, wait }
import ./music/grooves { Groove }
import ./music/mood { Syncopation, Talkativeness }
import ./music/pattern { Step, place_of }
import ./sound/speaker { Speaker }
import ./test_helpers/controls { press_all }
import ./test_helpers/listening { FakeSpeaker, heard }
import ./test_helpers/reading { player_part, reply_b, tenant_part }

with test_tabs, Speaker = FakeSpeaker {}

type Lane = accent | slap | bass

type Move =
  | click_cell(Lane, Step)
  | set_talkativeness(Talkativeness)
  | set_syncopation(Syncopation)
  | choose(Groove)
  | flip_pin(u8)
  | ask_again
  | reload
  | repeat_first_bar

// Stet would try 200 generated lists, which takes minutes on a page. A few long ones go deeper.
fn random_moves(seed: Int, count: Int) -> List<Move> {
  var dice = random.new(seed), moves = List<Move>()
  for _ in 0..count {
    moves.push(match dice.below(12) {
      0 => :set_talkativeness(dice.below(17))
      1 => :set_syncopation(dice.below(11))
      2 => :choose(Groove.all[dice.below(Groove.all.size)])
      3 => :ask_again
      4 => :reload
      5..=6 => :flip_pin(u8(dice.below(256)))
      else => :click_cell(Lane.all[dice.below(3)], dice.below(32))
    })
  }

  moves
}

// What a reply's card says. `figure` and `answer` are in the pattern's notation, without accents.
type Card { figure: Text, figure_start: Int, answer: Text, start: Int, is_pinned: Bool }

table symbol_for(word: Str) -> Str {
  "boom" or "knock" => "b"
  "tak" or "tik"    => "s"
  else              => "-"
}

// Reads one of the two spoken phrases on a card, and its first step.
fn spoken(tab: BrowserTab, selector: Str) -> (Text, Int) {
  caption = tab.texts(css("{selector} small"))[0]
  start = List.filled_by(32, step => place_of(step)).find_where(place => caption.ends_with(place))
    else panic("it names a step")
  (tab.texts(css("{selector} .said")).map(word => "{symbol_for(word)}").join(""), start)
}

fn cards(tab: BrowserTab) -> List<Card> {
  List.filled_by(tab.count(css(".reply")), index => {
    card = ".reply:nth-child({index + 1})"
    (figure, figure_start) = spoken(tab, "{card} .spoken:nth-of-type(1)")
    (answer, start) = spoken(tab, "{card} .spoken:nth-of-type(2)")
    is_pinned = tab.count(css("{card} [aria-pressed=true]")) == 1
    Card { figure, figure_start, answer, start, is_pinned }
  })
}

fn pins(shown: [Card]) -> List<(Int, Text)> {
  shown.filter(card => card.is_pinned).map(card => (card.start, card.answer))
}

fn expect_first_three_rules(tab: BrowserTab, shown: [Card]) {
  (pattern, knocks) = (player_part(tab), tenant_part(tab))
  for step in 0..32 {
    if pattern[step] is 'B' | 'S' { expect knocks[step] == '-' }
  }

  var answers = ""
  for card in shown {
    expect pattern.lower_ascii()[card.figure_start..].starts_with(card.figure)
    expect card.figure.starts_with(card.answer) or card.figure.ends_with(card.answer)
    answers += "-".repeat(card.start - answers.size) + card.answer
  }

  expect knocks.lower_ascii() == answers + "-".repeat(32 - answers.size)
  limit = tab.value("Talkativeness").to_int() else panic("a dial has a number")
  expect knocks.bytes.count(symbol => symbol != '-') <= limit
}

table knock_for(symbol: Char) -> Str? {
  'B'  => "low_knock!"
  'b'  => "low_knock"
  'S'  => "high_knock!"
  's'  => "high_knock"
  else => none
}

fn expect_to_hear_the_score(tab: BrowserTab) {
  var written = List<Text>()
  for step, symbol in tenant_part(tab).bytes {
    if knock_for(Char(symbol)) is some(knock) { written.push("{knock} {100 * step}") }
  }

  // Strokes sounded as they were written. After those, the click marks step 0 for the times.
  previews = heard().size
  tab.type("Tempo", "150")
  press_all(tab, ["Hear Click", "Play"])
  wait(3150ms)
  expect heard(skipping: previews).filter(note => note.contains("knock")) == written
}

fn expect_rules_through(moves: [Move]) {
  tab = open_tab("/")
  tab.press_in(reply_b, "enter")
  var before = cards(tab)
  expect pins(before) == [(22, "b--bs")]
  for move in moves {
    match move {
      :click_cell(lane, step) => tab.fire_event(css("#cell-{lane.name}-{step}"), "click")
      :set_talkativeness(setting) => tab.type("Talkativeness", "{setting}")
      :set_syncopation(setting) => tab.type("Syncopation", "{setting}")
      :choose(groove) => press_all(tab, ["Grooves", groove.title])
      :flip_pin(choice) => if not before.is_empty() {
        index = choice % before.size
        tab.press_in(css(".reply:nth-child({index + 1}) [aria-pressed]"), "enter")
        before[index].is_pinned = not before[index].is_pinned
      }
      :ask_again => tab.press_in("Ask again", "enter")
      :reload => tab.reload()
      :repeat_first_bar => if not tab.is_disabled("Repeat bar 1") {
        first_bar = player_part(tab)[..16]
        tab.press_in("Repeat bar 1", "enter")
        expect player_part(tab).starts_with(first_bar)
      }
    }

    shown = cards(tab)
    expect_first_three_rules(tab, shown)
    expect pins(shown) == pins(before)
    before = shown
  }

  expect_to_hear_the_score(tab)
}

test "the rules hold through one of each move" {
  set_time_limit(180s)
  expect_rules_through([
    :click_cell(:bass, 1), :set_talkativeness(16), :set_syncopation(9), :ask_again, :flip_pin(0),
    :choose(:tresillo), :click_cell(:slap, 22), :click_cell(:accent, 22), :set_talkativeness(0),
    :reload,
  ])
}

test "the rules hold whatever the player does" {
  set_time_limit(180s)
  expect_rules_through(random_moves(each(0..4), 25))
}

test "the rules hold when bar 1 is repeated after every move" {
  set_time_limit(180s)
  var moves = List<Move>()
  for move in random_moves(each(4..6), 10) { moves.extend([move, Move.repeat_first_bar]) }

  expect_rules_through(moves)
}
