// A phrase is a short run of sounds at a place in the two bars. Each of the player's figures is
// one, and so is each of the tenant's answers.
import ./pattern { Pattern, Sound, Step, step_count }

// A longer figure is too much for a beginner to recognize when it comes back.
const most_figure_strokes = 4
pub const most_figure_steps = 7

// It has a sound for each step that it covers, and neither begins nor ends with a rest.
pub data Phrase { start: Step, sounds: List<Sound> }
  where 1 <= sounds.size <= step_count - start
    and sounds[0] != :rest
    and sounds[sounds.size - 1] != :rest

// Gives the phrase that the pattern plays from `start` up to `end`, if those steps make one.
pub fn Phrase.cut_from(pattern: Pattern, start: Int, end: Int) -> Phrase? {
  claim if result is some(phrase) { phrase.is_played_in(pattern) }

  if not (0 <= start < end <= step_count) { return none }
  Phrase.at(start, pattern.strokes[start..end].map(stroke => stroke.sound))
}

// Gives none if the sounds would run out of the two bars, or have a rest at either end.
pub fn Phrase.at(start: Int, sounds: [Sound]) -> Phrase? {
  if start < 0 or not (1 <= sounds.size <= step_count - start) { return none }
  if sounds[0] == :rest or sounds[sounds.size - 1] == :rest { return none }
  Phrase { start, sounds }
}

// The first step after the phrase.
pub fn Phrase.end(self) -> Int { @start + @sounds.size }

pub fn Phrase.covers(self, step: Int) -> Bool { @start <= step < @end() }

pub fn Phrase.is_apart_from(self, other: Phrase) -> Bool {
  @end() <= other.start or other.end() <= @start
}

pub fn Phrase.sound_at(self, step: Int) -> Sound {
  if @covers(step) { @sounds[step - @start] } else { :rest }
}

pub fn Phrase.stroke_count(self) -> Size { @sounds.count(sound => sound != :rest) }

pub fn Phrase.is_figure(self) -> Bool {
  @stroke_count() <= most_figure_strokes and @sounds.size <= most_figure_steps
}

pub fn Phrase.stroke_steps(self) -> List<Step> {
  var steps = List<Step>()
  for step in @start..@end() {
    if @sound_at(step) != :rest { steps.push(step) }
  }

  steps
}

// Whether the pattern has just these sounds and rests on these steps. Accents make no difference.
pub fn Phrase.is_played_in(self, pattern: Pattern) -> Bool {
  claim result == every step in @start..@end() { pattern.sound_at(step) == @sound_at(step) }

  for step in @start..@end() {
    if pattern.sound_at(step) != @sound_at(step) { return false }
  }

  true
}

pub fn Phrase.avoids_accents_of(self, pattern: Pattern) -> Bool {
  claim result == every step in 0..step_count {
    if pattern.is_accented(step) { @sound_at(step) == :rest }
  }

  for step in @start..@end() {
    if pattern.is_accented(step) and @sound_at(step) != :rest { return false }
  }

  true
}
