// A reply is one of the tenant's answers, together with the player's figure that it came from.
import ./pattern { Sound, steps_per_beat }
import ./phrase { Phrase }

pub data Reply { source: Phrase, answer: Phrase, is_pinned: Bool = false }
  where source.is_figure() and is_borrowed(answer.sounds, source.sounds)

pub table Treatment | meaning: Str {
  quoted            | "All of it, on the same part of the beat."
  shifted           | "All of it, on another part of the beat."
  shortened         | "Just its beginning or its end."
}

// Whether an answer is all of a figure, or its beginning, or its end.
pub fn is_borrowed(answer: [Sound], figure: [Sound]) -> Bool {
  answer.size <= figure.size
    and (answer == figure[..answer.size] or answer == figure[figure.size - answer.size..])
}

// Gives none if the source is too long to be a figure, or the answer isn't borrowed from it.
pub fn Reply.between(source: Phrase, answer: Phrase, is_pinned: Bool = false) -> Reply? {
  if not source.is_figure() or not is_borrowed(answer.sounds, source.sounds) { return none }
  Reply { source, answer, is_pinned }
}

pub fn Reply.treatment(self) -> Treatment {
  claim (result != :shortened) == (@answer.sounds == @source.sounds)
  claim (result == :shortened) == (@knock_count() < @source.stroke_count())

  // A beat is counted "1 e & a", and a quote comes in on the same one of those as its figure.
  claim if result != :shortened {
    (result == :quoted) == (@answer.start % 4 == @source.start % 4)
  }

  if @answer.sounds.size < @source.sounds.size { return :shortened }
  if (@answer.start - @source.start) % steps_per_beat == 0 { :quoted } else { :shifted }
}

// The step of the pattern where the borrowed strokes begin.
pub fn Reply.borrowed_start(self) -> Int {
  size = @answer.sounds.size
  if @answer.sounds == @source.sounds[..size] { @source.start } else { @source.end() - size }
}

pub fn Reply.knock_count(self) -> Size { @answer.stroke_count() }

pub fn count_knocks(replies: [Reply]) -> Int { replies.sum(reply => reply.knock_count()) }
