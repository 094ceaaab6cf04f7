// When each step of the loop is due. Only a new tempo changes that, so a stall can't move the beat.
// Times are in microseconds. A position counts steps from the top, and is negative in a count-in.
import ./tempo { Tempo, step_length }

// Steps of one length, from this position on.
data Span { position: Int, due: Int, step: Int } where step > 0

fn Span.due_at(self, position: Int) -> Int { @due + (position - @position) * @step }

// `position` is the step that it has got to. `before` has the spans of any earlier tempos.
pub type Pulse { pub readonly position: Int, span: Span, before: List<Span> = [] }

pub fn Pulse.new(position: Int, due: Int, tempo: Tempo) -> Pulse {
  Pulse { position, span: Span { position, due, step: step_length(tempo).micros() } }
}

pub fn Pulse.due(self) -> Int { @span.due_at(@position) }

pub fn Pulse.next_due(self) -> Int { @span.due_at(@position + 1) }

// Sets how long this step and the later ones last.
pub fn Pulse.set_tempo(edit self, tempo: Tempo) {
  claim @position == old @position and @due() == old @due()
  claim @next_due() - @due() == 15_000_000 / tempo

  step = step_length(tempo).micros()
  if step == @span.step { return }
  @before.push(@span)
  @span = Span { position: @position, due: @due(), step }
}

// Goes on to the next step that isn't already past.
pub fn Pulse.advance(edit self, now: Int) {
  // The beat never slips: however late it is, that step is due just when it always was.
  claim @position > old @position
  claim @due() == old @due() + (@position - old @position) * old @span.step

  // Just the steps that are past are left out.
  claim @due() >= now
  claim @position == old @position + 1 or @due() - @span.step < now

  @position += max(1, (now - @due()).ceil_div(@span.step))
}

// The position of the step that's nearest to a time, by the tempo that it was played at.
pub fn Pulse.nearest(self, time: Int) -> Int {
  if time >= @span.due { return @span.nearest(time) }
  (@before.last_where(span => span.due <= time) else @before.first() else @span).nearest(time)
}

// A tie goes to the later step.
fn Span.nearest(self, time: Int) -> Int {
  claim -@step <= 2 * (time - @due_at(result)) < @step

  @position + (2 * (time - @due) + @step).floor_div(2 * @step)
}
