import ./helpers { pattern_of, written }

const roomy = "B-ss ---- B--b S--- B-ss ---- ---- S---"

fn answers(notation: Str, mood: Mood) -> List<Phrase> {
  propose(pattern_of(notation), mood, []).map(reply => reply.answer)
}

expect answers("", Mood {}).is_empty()
expect answers("bs".repeat(16), Mood {}).is_empty()

test "given room, the tenant uses every knock that the dial allows" {
  talkativeness = each(0..=12)
  expect answers(roomy, Mood { talkativeness }).sum(answer => answer.stroke_count())
    == talkativeness
}

test "given room, the tenant knocks only in the gaps" {
  for answer in answers(roomy, Mood { whim: each(0..20) }) {
    expect answer.stroke_steps().all(step => pattern_of(roomy).is_rest(step))
  }
}

test "a figure is quoted whole into the one gap that holds it" {
  tight = "B-sS B-sS B-sS ---- B-sS B-sS B-sS B-sS"
  replies = propose(pattern_of(tight), Mood { talkativeness: 3, whim: each(0..10) }, [])
  expect replies.map(reply => written(reply.answer)) == ["b-ss@12"]
  expect written(replies[0].source) == "b-ss@8"
}

test "a square tenant comes in on the beats, and a syncopated one between them" {
  whim = each(0..20)
  square = answers(roomy, Mood { talkativeness: 6, syncopation: 0, whim })
  syncopated = answers(roomy, Mood { talkativeness: 6, syncopation: 10, whim })

  // Only three beats are free. Once they're taken, a last lone knock has to go between two.
  are_beats_taken = [4, 20, 24].all(beat => square.any(answer => answer.covers(beat)))
  expect square.size >= 2
  expect square.all(
    answer => answer.start % 4 == 0 or (are_beats_taken and answer.stroke_count() == 1)
  )
  expect syncopated.size >= 2 and syncopated.all(answer => answer.start % 4 != 0)
}

test "the tenant answers whenever there's a stroke, a gap and a knock to spare" (
  pattern: Pattern,
  mood: Mood,
) {
  can_answer = not pattern.is_silent() and pattern.strokes.has(:rest) and mood.talkativeness > 0
  expect propose(pattern, mood, []).is_empty() == not can_answer
}

test "at least half of each reply's knocks are in gaps" (pattern: Pattern, mood: Mood) {
  for reply in propose(pattern, mood, []) {
    steps = reply.answer.stroke_steps()
    expect 2 * steps.count(step => pattern.strokes[step] == :rest) >= steps.size
  }
}

test "a square tenant comes in on e or a, if each beat and & is accented" {
  crowded = answers("B-B-S-S-".repeat(4), Mood { talkativeness: 8, syncopation: 0 })
  expect crowded.all(answer => answer.start % 2 == 1)
  expect crowded.any(answer => answer.stroke_count() >= 2)
}

test "the tenant plays lone knocks freely, if each figure is a single stroke" {
  sparse = answers("B-------".repeat(4), Mood { talkativeness: 6, syncopation: 5 })
  expect sparse.map(answer => answer.stroke_count()) == [1, 1, 1, 1, 1, 1]
}

test "at each square setting, the tenant prefers a beat to an &" {
  syncopation = each(0..=4)
  starts = List.filled_by(20, whim => {
    answers("B-s", Mood { talkativeness: 2, syncopation, whim })[0].start
  })

  expect starts.count(start => start % 4 == 0) > 15
}
