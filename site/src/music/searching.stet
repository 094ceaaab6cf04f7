// Finds where a pattern plays a figure, so that a reply can be credited to it after an edit.
import ./pattern { Pattern, Sound, Step, step_count, steps_per_bar }
import ./phrase { Phrase }

// Whether the pattern has these sounds and rests in a row, anywhere in the two bars.
pub spec fn has_figure(pattern: Pattern, sounds: [Sound]) -> Bool {
  any start in 0..=step_count - sounds.size {
    every i, sound in sounds { pattern.strokes[start + i].sound == sound }
  }
}

// Whether bar 2 has these sounds and rests in a row.
pub spec fn second_bar_has(pattern: Pattern, sounds: [Sound]) -> Bool {
  any start in 16..=32 - sounds.size {
    every i, sound in sounds { pattern.strokes[start + i].sound == sound }
  }
}

// Looks for a figure where it was, and then anywhere else in the pattern.
pub fn find_again(figure: Phrase, pattern: Pattern) -> Phrase? {
  claim if result is some(found) {
    found.sounds == figure.sounds and found.is_played_in(pattern)
  }

  claim if figure.is_played_in(pattern) { result == figure }
  claim (result is not none) == has_figure(pattern, figure.sounds)

  search(figure, pattern, figure.start, 0)
}

// Looks for a figure on its own steps of bar 2, and then anywhere else in that bar.
pub fn find_in_second_bar(figure: Phrase, pattern: Pattern) -> Phrase? {
  claim if result is some(found) {
    found.start >= 16 and found.sounds == figure.sounds and found.is_played_in(pattern)
  }

  claim if result is none { not second_bar_has(pattern, figure.sounds) }

  search(figure, pattern, steps_per_bar + figure.start % steps_per_bar, steps_per_bar)
}

// Tries the likeliest step, and then each one from the earliest on.
fn search(figure: Phrase, pattern: Pattern, likeliest: Step, earliest: Step) -> Phrase? {
  if played_at(likeliest, figure, pattern) is some(found) { return found }
  for start in earliest..step_count {
    if played_at(start, figure, pattern) is some(found) { return found }
  }

  none
}

fn played_at(start: Step, figure: Phrase, pattern: Pattern) -> Phrase? {
  moved = try Phrase.at(start, figure.sounds)
  if moved.is_played_in(pattern) { moved } else { none }
}
