import ./helpers { pattern_of, phrase_of, written }
import ./hits { knocks_of }
import ./labels { Labels }
import ./pattern { Stroke }
import ./piece { Piece }

// The player has "b-s" twice, and the tenant's copy of the first is pinned on steps 8 to 10.
fn with_pin() -> Duet {
  var duet = Duet.unanswered(pattern_of("B-s- b-s-"), Mood {})
  pin = Reply { source: phrase_of(0, "b-s"), answer: phrase_of(8, "b-s"), is_pinned: true }
  expect duet.admit(pin)
  duet
}

test "an accent can't be put on a pinned knock, but can go between two" {
  expect with_pin().adapted_to(pattern_of("B-s- b-s- --S"), Mood {}) fails Conflict.accent_on_knock
  duet = with_pin().adapted_to(pattern_of("B-s- b-s- -Ss"), Mood {})
  expect duet.pins() == with_pin().pins()
}

test "a pin follows its figure to another place, and holds on to the last one" {
  duet = with_pin().adapted_to(pattern_of("B--- b-s-"), Mood {})
  expect duet.pins().map(pin => "{written(pin.source)} {written(pin.answer)}") == ["b-s@4 b-s@8"]
  expect duet.adapted_to(pattern_of("B--- bbs-"), Mood {}) fails Conflict.figure_lost
}

test "the talkativeness can come down to the pinned knocks, and no further" {
  duet = with_pin()
  expect duet.adapted_to(duet.pattern, Mood { talkativeness: 2 }).replies == duet.pins()
  expect duet.adapted_to(duet.pattern, Mood { talkativeness: 1 }) fails Conflict.too_few_knocks
}

type Move = write(Step, Stroke) | turn(Mood) | flip_pin(u8)

fn after(duet: Duet, move: Move) -> Duet {
  match move {
    :write(step, stroke) => duet.adapted_to(duet.pattern.with_stroke(step, stroke), duet.mood)
    :turn(mood) => duet.adapted_to(duet.pattern, mood)
    :flip_pin(choice) => {
      var flipped = duet
      if duet.replies.get(choice % max(duet.replies.size, 1)) is some(reply) {
        flipped.set_pinned(reply.answer.start, not reply.is_pinned)
      }

      flipped
    }
  }
}

// Works out from the notation whether a move has to be refused.
fn must_refuse(duet: Duet, move: Move) -> Bool {
  match move {
    :write(step, stroke) => {
      played = duet.pattern.with_stroke(step, stroke).notation().lower_ascii()
      duet.pins().any(pin => {
        not played.contains(written(pin.source).cut('@').0)
          or (stroke.is_accented and pin.answer.stroke_steps().has(step))
      })
    }
    :turn(mood) => duet.pins().sum(pin => pin.answer.stroke_steps().size) > mood.talkativeness
    :flip_pin(_) => false
  }
}

test "a change is refused only when it would break a pin" (
  pattern: Pattern,
  mood: Mood,
  moves: List<Move>,
) {
  var duet = after(Duet(pattern, mood), :flip_pin(0))
  for move in moves {
    next: Duet? = after(duet, move) catch _ { none }
    expect (next is none) == must_refuse(duet, move)
    duet = next else duet
  }
}

test "the rules never have to turn down what the composer proposes" (pattern: Pattern, mood: Mood) {
  pinned = after(Duet(pattern, mood), :flip_pin(0))
  pins = pinned.pins()
  expect pinned.adapted_to(pattern, mood).replies == pins + composer.propose(pattern, mood, pins)
}

test "a duet can be saved and read back after any changes" (
  pattern: Pattern,
  mood: Mood,
  moves: List<Move>,
) {
  var duet = after(Duet(pattern, mood), :flip_pin(0))
  for move in moves {
    duet = after(duet, move) catch _ { continue }
    piece = Piece { duet, tempo: 88 }
    expect Piece.parse(piece.code()) == piece
  }
}

test "asking again doesn't get stuck on one of several answers" {
  rumba = pattern_of("B--s S-s- B--- S--- B--s S-s- ---- S-ss")
  var duet = Duet(rumba, Mood { talkativeness: 2, syncopation: 0, whim: 73 })
  for _ in 0..10 {
    next = duet.second_thought()
    expect next is not none
    duet = next else return
  }
}

fn unused_gaps(duet: Duet) -> List<Int> {
  List.filled_by(step_count, step => step).filter(step => {
    duet.pattern.strokes[step] == :rest
      and not duet.pins().any(pin => pin.answer.covers(step))
      and not knocks_of(duet).any(knock => knock.step == step)
      and may_knock_alone(duet, step)
  })
}

// Whether the rules of composing allow a lone knock here, beside any longer reply that's needed.
fn may_knock_alone(duet: Duet, step: Int) -> Bool {
  if duet.mood.syncopation <= 4 and step % 2 == 1 { return false }
  longer = duet.replies.filter(reply => reply.knock_count() > 1)
  if longer.is_empty() { return true }
  if duet.pins().any(pin => pin.knock_count() == 1 and pin.answer.start / 16 == step / 16) {
    return false
  }

  knocks_left = duet.mood.talkativeness - count_knocks(duet.pins())
  longer.any(it => it.is_pinned or (it.knock_count() < knocks_left and not it.answer.covers(step)))
}

test "asking again changes the knocks, if there's an unpinned knock and an unused gap for it" (
  pattern: Pattern,
  mood: Mood,
  pins: List<u8>,
) {
  var duet = Duet(pattern, mood)
  for choice in pins { duet = after(duet, :flip_pin(choice)) }
  for _ in 0..3 {
    knocks = knocks_of(duet).sorted_by(knock => knock.step)
    next = duet.second_thought() else {
      expect pattern.is_silent()
        or count_knocks(duet.pins()) == mood.talkativeness
        or unused_gaps(duet) == []
      return
    }

    expect knocks_of(next).sorted_by(knock => knock.step) != knocks
    duet = next
  }
}

test "after any changes, two brackets share a letter just when they're on the same figure" (
  pattern: Pattern,
  mood: Mood,
  moves: List<Move>,
) {
  var duet = after(Duet(pattern, mood), :flip_pin(0))
  for move in moves {
    duet = after(duet, move) catch _ { continue }
  }

  brackets = Labels.of(duet).brackets
  for one in brackets {
    for other in brackets {
      expect (one.label.letter == other.label.letter) == (one.place.sounds == other.place.sounds)
    }
  }
}
