import ./helpers { sounds_of }
import ./round { Slot, Tap }

// The first round begins at 0.
fn drill_of(sounds: [Sound], speed: Tempo) -> Drill {
  Drill(sounds, speed, step_length(speed) * -16)
}

// Plays a round of one bass, and gives the speed that comes after it.
fn play(edit drill: Drill, goal: Tempo?, has_extra: Bool = false) -> Int {
  drill.advance(drill.round_start * 1us, goal)
  drill.tap(:bass)
  if has_extra { drill.tap(:slap) }
  drill.advance(drill.round_end() * 1us, goal)
  drill.speed
}

test "two clean rounds in a row at one speed bring another, up to the goal" {
  var drill = drill_of(sounds_of("b---"), 82), speeds = List<Int>()
  for round in 1..=8 { speeds.push(play(edit drill, 88, has_extra: round == 4)) }

  expect speeds == [82, 86, 86, 86, 86, 88, 88, 88]
}

test "it carries on with no goal, or at or above it" {
  goal: Tempo? = each(none, 60, 50)
  var drill = drill_of(sounds_of("b---"), 60)
  for _ in 0..3 { expect play(edit drill, goal) == 60 }
  expect drill.origin == 0s and drill.round_start == 3_000_000
}

test "a count-in takes the next round's place, and a tap for that round spoils nothing" {
  var drill = drill_of(sounds_of("b---"), 60)
  _ = play(edit drill, 64)
  for time in [1s, 1980ms, 2020ms] {
    drill.advance(time, 64)
    drill.tap(:bass)
  }

  expect drill.finished.map(round => round.is_clean()) == [true, true]
  expect drill.origin == 2s + 3750ms
  expect drill.round == Round(sounds_of("b---"), 234_375)
}

test "a round is on course until a stroke can no longer be right" {
  var drill = drill_of(sounds_of("b---"), 60)
  expect not drill.is_on_course(88)
  _ = play(edit drill, 88)
  drill.advance(1050ms, 88)
  expect drill.is_on_course(88) and not drill.is_on_course(60)
  drill.advance(1_050_001us, 88)
  expect not drill.is_on_course(88)
}

test "a clock that slips back doesn't put a tap in a finished round" {
  var drill = drill_of(sounds_of("b--s"), 60)
  for time in [1s, 990ms] { drill.advance(time, none) }
  drill.tap(:bass)
  expect drill.finished.size == 1 and drill.round.count(:right) == 1
}

// The rules of judging, with every round laid end to end and every stroke tried for every tap.
fn judged_plainly(sounds: [Sound], step: Int, rounds: Int, taps: [(Int, Sound)]) -> List<Slot> {
  var slots =
    List.filled_by(sounds.size * (rounds + 2), i => Slot { sound: sounds[i % sounds.size] })
  for (time, sound) in taps {
    var nearest: Int? = none, least = step - 1
    for i, slot in slots {
      if slot.sound == :rest or (time - i * step).abs() > least { continue }
      nearest = i
      least = (time - i * step).abs()
    }

    if nearest is some(i) and slots[i].tap is none {
      slots[i].tap = Tap { sound, lateness: time - i * step }
    } else if time >= 0 {
      slots[time / step].extras += 1
    }
  }

  slots[..sounds.size * rounds]
}

// A tap comes some quarters of a step after the one before, and then perhaps a microsecond later.
type Pause = Int where 0 <= it <= 9

test "the finished rounds are judged as a plain model judges them" (
  beat: [Sound; 4],
  speed: Tempo,
  playing: List<(Pause, Bool, Bool)>,
) {
  var drill = drill_of(beat, speed), taps = List<(Int, Sound)>(), quarters = -8
  step = drill.round.step
  for (pause, is_nudged, is_bass) in playing {
    quarters += pause
    time = max(drill.now, quarters * step / 4 + if is_nudged { 1 } else { 0 })
    sound: Sound = if is_bass { :bass } else { :slap }
    taps.push((time, sound))
    drill.advance(time * 1us, none)
    drill.tap(sound)
  }

  rounds = max(quarters, 0) / 16 + 1
  drill.advance(rounds * 4 * step * 1us, none)
  expect drill.finished.flat_map(round => copy round.slots)
    == judged_plainly(beat, step, rounds, taps)
}
