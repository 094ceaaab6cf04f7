test "a pattern reads back from its notation" (pattern: Pattern) {
  expect Pattern.parse(pattern.notation()) == pattern
}

test "a capital letter is an accent" {
  pattern = Pattern.parse("Bb-sS---------------------------") else panic("it's well formed")
  expect pattern.strokes[..5] == [:hard_bass, :bass, :rest, :slap, :hard_slap]
  expect pattern.is_accented(0) and not pattern.is_accented(1)
}

expect Pattern.parse("") is none
expect Pattern.parse("b".repeat(33)) is none
expect Pattern.parse("x".repeat(32)) is none
expect Pattern.parse("é".repeat(16)) is none

expect place_of(0) == "bar 1, beat 1"
expect place_of(15) == "bar 1, beat 4a"
expect place_of(17) == "bar 2, beat 1e"
expect place_of(26) == "bar 2, beat 3&"
