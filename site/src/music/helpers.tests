// Lets tests write music in the pattern's notation.
import ./pattern { Pattern, Sound, step_count, stroke_of }
import ./phrase { Phrase }

// Spaces are ignored, and the rest of the two bars is silent.
pub fn pattern_of(notation: Str) -> Pattern {
  symbols = notation.replace(" ", "")
  Pattern.parse(symbols + "-".repeat(step_count - symbols.size)) else panic("bad notation")
}

pub fn phrase_of(start: Int, notation: Str) -> Phrase {
  Phrase.at(start, sounds_of(notation)) else panic("bad phrase")
}

// Writes a phrase with its first step, as in "b-s@4".
pub fn written(phrase: Phrase) -> Text {
  symbols = phrase.sounds.map(sound => "{stroke_of(sound, false).symbol}").join("")
  "{symbols}@{phrase.start}"
}

pub fn sounds_of(notation: Str) -> List<Sound> {
  pattern_of(notation).strokes[..notation.size].map(stroke => stroke.sound)
}
