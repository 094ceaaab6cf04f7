// The two bars that the player writes, in sixteenth-note steps.

pub const steps_per_beat = 4
pub const steps_per_bar = 16
pub const step_count = 32

pub type Step = Int where 0 <= it < step_count

pub type Sound = rest | bass | slap

// What the player does on one step. There's no way to write an accented rest.
pub table Stroke | symbol: Char | sound: Sound | is_accented: Bool {
  rest           | '-'          | :rest        | false
  bass           | 'b'          | :bass        | false
  slap           | 's'          | :slap        | false
  hard_bass      | 'B'          | :bass        | true
  hard_slap      | 'S'          | :slap        | true
}

pub table stroke_of(sound: Sound, is_accented: Bool) -> Stroke {
  :rest | _     => :rest
  :bass | false => :bass
  :bass | true  => :hard_bass
  :slap | false => :slap
  :slap | true  => :hard_slap
}

claim every stroke: Stroke { stroke_of(stroke.sound, stroke.is_accented) == stroke }

pub data Pattern { strokes: [Stroke; step_count] = [Stroke.rest; step_count] }

pub fn Pattern.sound_at(self, step: Step) -> Sound { @strokes[step].sound }

pub fn Pattern.is_rest(self, step: Step) -> Bool { @strokes[step] == :rest }

pub fn Pattern.is_accented(self, step: Step) -> Bool { @strokes[step].is_accented }

pub fn Pattern.is_silent(self) -> Bool { @strokes.all(stroke => stroke == :rest) }

pub fn Pattern.with_stroke(self, step: Step, stroke: Stroke) -> Pattern {
  var changed = self
  changed.strokes[step] = stroke
  changed
}

pub fn Pattern.with_first_bar_twice(self) -> Pattern {
  var changed = self
  for step in 0..steps_per_bar { changed.strokes[step + steps_per_bar] = @strokes[step] }

  changed
}

// Gives one symbol for each step, as in "B--bS---…".
pub fn Pattern.notation(self) -> Text { @strokes.map(stroke => "{stroke.symbol}").join("") }

pub fn Pattern.parse(notation: Str) -> Pattern? {
  if notation.size != step_count { return none }
  var pattern = Pattern {}
  for step in 0..step_count {
    pattern.strokes[step] = try Stroke.all.first_where(it => it.symbol == Char(notation[step]))
  }

  pattern
}

// What a drummer says on this step when counting "1 e & a 2 e & a".
pub fn count_of(step: Step) -> Text {
  match step % steps_per_beat {
    0 => "{beat_of(step)}"
    1 => "e"
    2 => "&"
    else => "a"
  }
}

// Names a step, as in "bar 2, beat 3" or "bar 2, beat 3&".
pub fn place_of(step: Step) -> Text {
  part = if step % steps_per_beat == 0 { "" } else { count_of(step) }
  "bar {step / steps_per_bar + 1}, beat {beat_of(step)}{part}"
}

fn beat_of(step: Step) -> Int { step % steps_per_bar / steps_per_beat + 1 }
