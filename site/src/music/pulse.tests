test "a time is taken to the nearest step, before the first as well" {
  pulse = Pulse(0, 0s, 60)
  expect [-126, -124, 124, 126].map(ms => pulse.nearest(1ms * ms)) == [-1, 0, 0, 1]
}

test "each step is still the nearest to its own time, whatever the tempo has done since" (
  tempos: List<Tempo>,
) {
  var pulse = Pulse(-16, 0s, 88), dues: List<Duration> = [0s]
  for tempo in tempos {
    pulse.set_tempo(tempo)
    pulse.advance(0s)
    expect pulse.due() - dues[dues.size - 1] == 15s / tempo
    dues.push(pulse.due())
  }

  for i in 1..dues.size {
    middle = (dues[i - 1] + dues[i]) / 2
    expect [dues[i - 1], middle - 1us, middle + 1us, dues[i]].map(time => pulse.nearest(time) + 16)
      == [i - 1, i - 1, i, i]
  }
}

test "a step is past once it's due, and over once the next one is" {
  (now, not_past, not_over) = each((0ms, 1, 1), (500ms, 2, 2), (501ms, 3, 2), (749ms, 3, 2))
  var advanced = Pulse(0, 0s, 60), caught_up = Pulse(0, 0s, 60)
  advanced.advance(now)
  caught_up.catch_up(now)
  expect (advanced.position, caught_up.position) == (not_past, not_over)
  expect not advanced.is_past(now) and caught_up.is_past(now) == (not_over < not_past)
}
