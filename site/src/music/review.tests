import ./helpers { sounds_of }
import ./pattern { Sound }

// A round of bar 1, beat 4 and bar 2, beat 1, with a bass on each. The times are in milliseconds.
fn played(times: [Int], sound: Sound = :bass) -> Round {
  var round = Round(sounds_of("b---b---"), 250_000)
  for time in times { round.judge(time * 1000, sound) }

  round
}

fn review(rounds: [Round]) -> Review { Review.of(rounds, Stretch { first: 3, last: 4 }) }

test "clean rounds name no beat" {
  expect review([played([-20, 1000]), played([0, 1020])]).note()
    == "I heard 2 rounds, 2 clean. On average you were dead on time."
}

test "with no deciding tap there's no average, and a tie names the earliest beat" {
  expect review([played([])]).note()
    == "I heard 1 round, none clean. No tap came near a stroke, so I can't say if you were early or late. The most faults were on bar 1, beat 4."
}

test "faults add up over the rounds, and an extra is one in the beat where it falls" {
  rounds = [played([1000]), played([0, 1100]), played([0, 1000, 1500]), played([0, 1000])]
  expect review(rounds) == Review { rounds: 4, clean: 1, lateness: 14, worst: 4 }
  expect review([played([0, 960, 990])]).worst == 3
}

test "the average is of every deciding tap, with a wrong sound but without an extra" {
  expect review([played([-30, 500], sound: :slap), played([0, 970])]).lateness == -20
  expect [-1, 1].map(time => review([played([time, 1000])]).lateness) == [-1, 1]
}

test "a tap that's early for a round that never finishes isn't averaged" {
  expect review([played([10, 1010, 1900])])
    == Review { rounds: 1, clean: 1, lateness: 10, worst: none }
}
