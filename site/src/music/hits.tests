import ./helpers { pattern_of, phrase_of }

test "the player's strokes keep their accents" {
  expect strokes_of(pattern_of("-b-S")) == [
    Hit { drummer: :player, step: 1, sound: :bass, is_accented: false },
    Hit { drummer: :player, step: 3, sound: :slap, is_accented: true },
  ]
}

test "a reply's first knock is accented" {
  reply = Reply { source: phrase_of(0, "b-ss"), answer: phrase_of(21, "b-s") }
  expect knocks_in(reply) == [
    Hit { drummer: :tenant, step: 21, sound: :bass, is_accented: true },
    Hit { drummer: :tenant, step: 23, sound: :slap, is_accented: false },
  ]
}
