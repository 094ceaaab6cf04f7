import ./helpers { pattern_of }
import ./mood { Mood }

fn remark(notation: Str, mood: Mood = Mood {}) -> Text {
  duet = Duet(pattern_of(notation), mood)
  remark_on(duet, Labels.of(duet))
}

expect remark("").starts_with("It's very quiet")
expect remark("b", mood: Mood { talkativeness: 0 }).starts_with("Nobody's home")
expect remark("bs".repeat(16)).ends_with("Could you leave me a gap?")
expect remark("b-s") == "I heard no figure come round again. Thank you for the open space."

expect remark("ss-- ---- b-s- ---- b-s- ---- b-s-")
  == "I heard figure B three times through the wall. Thank you for the 4 open spaces."

expect remark("bs--".repeat(8)).ends_with("You left no open spaces, so I've squeezed in.")

expect remark("B-s-----".repeat(4)).starts_with("I heard figure A four times")
