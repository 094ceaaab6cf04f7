test "each voice reaches full scale, and starts and ends in silence" {
  levels = samples_of(each(Voice.all)).map(sample => sample.abs())
  expect levels.max() == 1.0
  expect levels[0] == 0.0
  expect levels[levels.size - 500..].all(level => level < 0.002)
}

// How often the first 50 ms cross zero, which is a rough measure of how high a voice sounds.
fn brightness(voice: Voice) -> Int {
  samples = samples_of(voice)
  var crossings = 0
  for i in 1..sample_rate / 20 {
    if (samples[i - 1] < 0.0) != (samples[i] < 0.0) { crossings += 1 }
  }

  crossings
}

test "the four drum voices are well apart in pitch" {
  (lower, higher) = each(
    (Voice.bass, Voice.low_knock),
    (Voice.low_knock, Voice.high_knock),
    (Voice.high_knock, Voice.slap),
  )
  expect 2 * brightness(lower) < brightness(higher)
}

test "an accent is louder" {
  soft = Hit { drummer: each(Drummer.all), step: 0, sound: :slap, is_accented: false }
  expect note_for(Hit { ..soft, is_accented: true }).volume > 1.5 * note_for(soft).volume
}
