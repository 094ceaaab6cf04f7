import ./helpers { pattern_of, phrase_of, written }
import ./mood { Mood }
import ./pattern { Pattern }

test "each reply has the label of a bracket on its source" (pattern: Pattern, mood: Mood) {
  duet = Duet(pattern, mood)
  labels = Labels.of(duet)
  expect labels.credits.map(credit => credit.reply)
    == duet.replies.sorted_by(reply => reply.answer.start)
  for credit in labels.credits {
    expect labels.brackets.has(Bracket { place: credit.reply.source, label: credit.label })
  }
}

test "a pin keeps a bracket after its figure has grown into another" {
  var duet = Duet.unanswered(pattern_of("b-ss ---- b-ss"), Mood {})
  expect duet.admit(Reply {
    source: phrase_of(0, "b-s"),
    answer: phrase_of(4, "b-s"),
    is_pinned: true,
  })

  labels = Labels.of(duet)
  expect labels.brackets.map(it => "{it.label.letter} {written(it.place)}")
    == ["A b-ss@0", "B b-s@0", "A b-ss@8"]
  expect labels.credits.map(credit => credit.label.letter) == ['B']
}

test "a pin's figure shares its letter with the same figure elsewhere" {
  // The tenant hears "ss" on steps 0 and 8, and not on step 1.
  var duet = Duet.unanswered(pattern_of("sss- ---- ss"), Mood {})
  expect duet.admit(Reply {
    source: phrase_of(1, "ss"),
    answer: phrase_of(4, "ss"),
    is_pinned: true,
  })

  expect Labels.of(duet).brackets.map(it => "{it.label.letter} {written(it.place)}")
    == ["A ss@0", "A ss@1", "B s@2", "A ss@8"]
}
