// The beats that are being practiced.
import ./hits { Hit }
import ./pattern { Sound, Step, place_of, step_count, steps_per_beat }

pub const beat_count = step_count / steps_per_beat

// It counts from 0, through both bars.
pub type Beat = Int where 0 <= it < beat_count

pub data Stretch { first: Beat = 0, last: Beat = beat_count - 1 } where first <= last

// A beat, with the one before it, if any.
pub fn Stretch.leading_to(beat: Beat) -> Stretch { Stretch { first: max(beat - 1, 0), last: beat } }

pub fn Stretch.start(self) -> Step { @first * steps_per_beat }

// The first step after the stretch.
pub fn Stretch.end(self) -> Int { (@last + 1) * steps_per_beat }

pub fn Stretch.size(self) -> Int { @end() - @start() }

// What a part plays on each step of the stretch.
pub fn Stretch.sounds_of(self, part: [Hit]) -> List<Sound> {
  List.filled_by(@size(), i => part.first_where(hit => hit.step == @start() + i)?.sound else :rest)
}

pub fn Stretch.name(self) -> Text {
  if @first == @last { name_of(@first) } else { "{name_of(@first)} to {name_of(@last)}" }
}

pub fn name_of(beat: Beat) -> Text { place_of(beat * steps_per_beat) }

expect Stretch {}.name() == "bar 1, beat 1 to bar 2, beat 4"
expect Stretch { first: 4, last: 4 }.name() == "bar 2, beat 1"
