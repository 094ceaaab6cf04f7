import ./helpers { sounds_of }

// A step takes 250 ms, and the taps' times are in milliseconds.
fn played(notation: Str, taps: [(Sound, Int)]) -> Round {
  var round = Round(sounds_of(notation), 250_000)
  for (sound, time) in taps { round.judge(time * 1000, sound) }

  round
}

fn verdicts(round: Round) -> List<Verdict> { round.slots.filter_map(slot => slot.verdict()) }

fn extras(round: Round) -> List<Int> { round.slots.map(slot => slot.extras) }

test "a tap is right within 50 ms either way, and is aimed from less than a step away" {
  times = [0, 1, 199, 200, 300, 301, 499, 500]
  expect times.flat_map(time => verdicts(played("-b--", [(:bass, time)])))
    == [:missed, :early, :early, :right, :right, :late, :late, :missed]
}

test "the first tap decides a stroke, even with the wrong sound, and a second is extra" {
  round = played("b-s-", [(:slap, 100), (:bass, 110), (:slap, 400), (:slap, 500)])
  expect verdicts(round) == [:wrong_sound, :early] and extras(round) == [1, 0, 1, 0]
}

test "a second tap isn't passed on to a stroke that's further away" {
  round = played("bb--", [(:bass, 0), (:bass, 100)])
  expect verdicts(round) == [:right, :missed] and round.extras() == 1
}

test "a tie goes to the later stroke, even in the next round" {
  expect verdicts(played("bb--", [(:bass, 124)])) == [:late, :missed]
  expect verdicts(played("bb--", [(:bass, 125)])) == [:missed, :early]
  round = played("b--b", [(:bass, 875)])
  expect verdicts(round) == [:missed, :missed] and verdicts(round.following()) == [:early, :missed]
}

test "a second tap at the next round's stroke is extra in the round where it falls" {
  round = played("b---", [(:bass, 0), (:bass, 960), (:bass, 990)])
  expect extras(round) == [0, 0, 0, 1] and not round.is_clean() and round.following().is_clean()
}

test "a count-in has no extras and no strokes, but a tap in it can decide the first stroke" {
  round = played("b--s", [(:slap, -600), (:slap, -250), (:bass, -200), (:bass, -10)])
  expect verdicts(round) == [:early, :missed] and round.extras() == 0
}
