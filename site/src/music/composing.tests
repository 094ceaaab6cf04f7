// Holds what's composed to README.md's rules of composing, on drawn patterns, dials and pins. The
// rules are written here as a test of a finished part, and share nothing with how it's chosen.
import ./composer { Shortfall, shortfall }
import ./duet { Duet }
import ./figures { find_figures }
import ./helpers { pattern_of, written }
import ./mood { Mood }
import ./pattern { Pattern, Step, Stroke }
import ./phrase { Phrase }

// Every answer that the tenant could think of, with at least half of its knocks in gaps.
fn possible_answers(pattern: Pattern) -> List<Phrase> {
  var answers = List<Phrase>()
  for figure in find_figures(pattern) {
    for size in 1..=figure.sounds.size {
      for from in [0, figure.sounds.size - size] {
        for start in 0..32 {
          answer = Phrase.at(start, figure.sounds[from..from + size]) else continue
          under = answer.stroke_steps().map(step => pattern.strokes[step])
          if under.any(stroke => stroke.is_accented) or answers.has(answer) { continue }
          if 2 * under.count(stroke => stroke == :rest) >= under.size { answers.push(answer) }
        }
      }
    }
  }

  answers
}

fn is_lone(answer: Phrase) -> Bool { answer.stroke_count() == 1 }

fn is_playable(part: [Phrase], mood: Mood) -> Bool {
  part.sum(answer => answer.stroke_count()) <= mood.talkativeness
    and part.all(one => part.count(other => not one.is_apart_from(other)) == 1)
}

// `choices` are the answers that fit beside the pins, and come in where the tenant may.
type Scene { mood: Mood, pins: List<Phrase>, choices: List<Phrase> }

fn scene_of(duet: Duet) -> Scene {
  pins = duet.pins().map(pin => pin.answer)
  fitting = possible_answers(duet.pattern).filter(it => is_playable(pins + [it], duet.mood))
  square = fitting.filter(answer => answer.start % 4 is 0 | 2)
  would_be_silent = pins.is_empty() and square.is_empty()
  choices = if duet.mood.syncopation <= 4 and not would_be_silent { square } else { fitting }
  Scene { mood: duet.mood, pins, choices }
}

fn Scene.allows(self, composed: [Phrase]) -> Bool {
  part = @pins + composed
  if not is_playable(part, @mood) or not composed.all(it => @choices.has(it)) { return false }
  if part.all(is_lone) { return @choices.all(is_lone) }
  composed.filter(is_lone).all(one => {
    part.count(other => is_lone(other) and other.start / 16 == one.start / 16) == 1
  })
}

fn expect_well_composed(duet: Duet) {
  scene = scene_of(duet)
  composed = duet.replies.filter(reply => not reply.is_pinned).map(reply => reply.answer)
  expect scene.allows(composed)
  expect scene.choices.filter(more => scene.allows(composed + [more])).map(written) == []
  expect shortfall(duet.pattern, duet.mood, duet.replies) == reason_to_stop(duet)
}

// Why a finished part stops short, found by lifting the rules one at a time.
fn reason_to_stop(duet: Duet) -> Shortfall? {
  part = duet.replies.map(reply => reply.answer)
  if part.sum(answer => answer.stroke_count()) == duet.mood.talkativeness { return none }
  if duet.pattern == pattern_of("") { return :nothing_to_borrow }
  more = possible_answers(duet.pattern).filter(it => is_playable(part + [it], duet.mood))
  if more.is_empty() { return :no_gap }
  would_babble = not part.all(is_lone) and more.all(one => {
    is_lone(one) and part.any(other => is_lone(other) and other.start / 16 == one.start / 16)
  })

  if would_babble { return :lone_knocks }
  expect duet.mood.syncopation <= 4
  :too_square
}

// An answer is in some allowed part just if it's allowed alone, or beside one other.
fn answers_with_a_new_knock(duet: Duet) -> List<Phrase> {
  scene = scene_of(duet)
  scene.choices.filter(answer => {
    is_new = answer.stroke_steps().any(step => {
      duet.replies.all(reply => reply.answer.sound_at(step) != answer.sound_at(step))
    })

    is_new and (scene.allows([answer]) or scene.choices.any(other => scene.allows([answer, other])))
  })
}

// A drawn Pattern is nearly always crowded, so strokes are drawn onto one of these.
table Ground   | notation: Str {
  silence      | ""
  haircut      | "B---s-s-B---S---"
  lone_strokes | "B-------B-------B-------B-------"
  eighths      | "B-B-S-S-B-B-S-S-B-B-S-S-B-B-S-S-"
  narrow_gaps  | "B-SSB-SSB-SS----B-SSB-SSB-SSB-SS"
  two_gaps     | "BBSSBBSSBBSS--SSBBSSBBSSBBS-BBSS"
}

// Some of the replies to the first mood are pinned, and then the dials are turned.
type Setup {
  ground: Ground,
  strokes: List<(Step, Stroke)>,
  first: Mood,
  pins: List<u8>,
  mood: Mood,
}

fn Setup.duet(self) -> Duet {
  var pattern = pattern_of(@ground.notation)
  for (step, stroke) in @strokes { pattern.strokes[step] = stroke }

  var duet = Duet(pattern, @first)
  for choice in @pins[..min(@pins.size, 3)] {
    reply = duet.replies.get(choice % max(duet.replies.size, 1)) else break
    duet.set_pinned(reply.answer.start, true)
  }

  pinned = duet.pins().sum(pin => pin.knock_count())
  duet.adapted_to(pattern, Mood { ..@mood, talkativeness: max(@mood.talkativeness, pinned) })
}

fn expect_rules_through_asking(duet: Duet, presses: Int) {
  var latest = duet
  expect_well_composed(latest)
  for _ in 0..presses {
    next = latest.second_thought() else {
      expect answers_with_a_new_knock(latest).map(written) == []
      return
    }

    expect_well_composed(next)
    latest = next
  }
}

test "the tenant composes by the rules, and Ask again gives up only if they leave nothing new" (
  setup: Setup,
) {
  set_time_limit(120s)
  expect_rules_through_asking(setup.duet(), 2)
}

test "the rules hold with few knocks to spare, on each side of the syncopation's middle" {
  set_time_limit(120s)
  mood = Mood { talkativeness: each(1, 2, 3, 5), syncopation: each(0, 4, 5, 10) }
  expect_rules_through_asking(Duet(pattern_of(each(Ground.all).notation), mood), 6)
}

test "when no whim changes the answer, Ask again may open with a lone knock, and goes on from it" {
  (notation, talkativeness) = each(
    ("BBBB --BB BBBB BBBB -BBB BBBB BB-B BBBB", 3),
    ("B-B- BBBB B-BB BBBB B-B- BBBB BBBB B-BB", 4),
  )

  expect_rules_through_asking(Duet(pattern_of(notation), Mood { talkativeness, syncopation: 0 }), 4)
}
