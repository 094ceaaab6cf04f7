test "a time is taken to the nearest step, before the first as well" {
  pulse = Pulse(0, 0, 60)
  expect [-126, -124, 124, 126].map(ms => pulse.nearest(1000 * ms)) == [-1, 0, 0, 1]
}

test "each step is still the nearest to its own time, whatever the tempo has done since" (
  tempos: List<Tempo>,
) {
  var pulse = Pulse(-16, 0, 88), dues: List<Int> = [0]
  for tempo in tempos {
    pulse.set_tempo(tempo)
    pulse.advance(0)
    expect pulse.due() - dues[dues.size - 1] == 15_000_000 / tempo
    dues.push(pulse.due())
  }

  for i in 1..dues.size {
    middle = (dues[i - 1] + dues[i]) / 2
    expect [dues[i - 1], middle - 1, middle + 1, dues[i]].map(time => pulse.nearest(time) + 16)
      == [i - 1, i - 1, i, i]
  }
}
