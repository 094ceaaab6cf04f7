import ./helpers { pattern_of }
import ./mood { Mood }
import ./pattern { Pattern }
import ./piece { Piece }

fn remark(notation: Str, mood: Mood = Mood {}) -> Text {
  duet = Duet(pattern_of(notation), mood)
  remark_on(duet, Labels.of(duet))
}

expect remark("").starts_with("It's very quiet")
expect remark("b", mood: Mood { talkativeness: 0 }).starts_with("Nobody's home")
expect remark("bs".repeat(16)).ends_with("Could you leave me a gap?")
expect remark("b-s") == "I heard no figure come round again. Thank you for the open space."

expect remark("ss-- ---- b-s- ---- b-s- ---- b-s-")
  == "I heard figure B three times through the wall. Thank you for the 4 open spaces."

expect remark("bs--".repeat(8)).ends_with("You left no open spaces, so I've squeezed in.")

expect remark("B-s-----".repeat(4)).starts_with("I heard figure A four times")

test "no digit is in the sentence that names a figure" (pattern: Pattern) {
  expect not remark(pattern.notation()).cut('.').0.bytes.any(byte => byte.is_digit())
}

test "the count is in words, however many brackets a link's replies add to a figure" {
  (replies, count) = each((1, "nine"), (5, "thirteen"), (12, "twenty"), (16, "twenty-four"))
  var code = "{"b".repeat(32)}.88.16.5.0"
  for i in 0..replies {
    source = i + i / 3 + 1  // The figure is found at each multiple of four.
    code.add(".{source}_{source + 4}_{i}_{i + 1}_{source}")
  }

  duet = Piece.parse(code)?.duet else panic("it keeps the rules")
  expect remark_on(duet, Labels.of(duet)).starts_with("I heard figure A {count} times")
}
