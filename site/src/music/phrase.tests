import ./helpers { pattern_of, phrase_of }

test "a phrase is cut from stroke to stroke" {
  pattern = pattern_of("-B-s")
  expect Phrase.cut_from(pattern, 1, 4) == phrase_of(1, "b-s")
  expect Phrase.cut_from(pattern, 0, 4) is none
  expect Phrase.cut_from(pattern, 1, 3) is none
  expect Phrase.cut_from(pattern, 1, 1) is none
}

test "a phrase stays inside the two bars" {
  expect Phrase.at(30, [:bass, :slap]) is not none
  expect Phrase.at(31, [:bass, :slap]) is none
  expect Phrase.at(-1, [:bass, :slap]) is none
}

test "a phrase is played only if its rests are too" {
  expect phrase_of(0, "b-s").is_played_in(pattern_of("B-Sb"))
  expect not phrase_of(0, "b-s").is_played_in(pattern_of("bbs"))
  expect not phrase_of(1, "b-s").is_played_in(pattern_of("b-s"))
}

test "a phrase may step over an accent, or double a soft stroke" {
  expect phrase_of(0, "b-s").avoids_accents_of(pattern_of("-Ss"))
  expect not phrase_of(0, "b-s").avoids_accents_of(pattern_of("--B"))
}
