// When each step is due, in Play, "Hear both" and practice. Only a new tempo changes that, so a
// stall can't move the beat. A position counts steps from the top, and is negative in a count-in.
//
// Callers deal in Durations. Those are clamped, so the sums and the claims here are in
// microseconds.
import ./tempo { Tempo, step_length }

// Steps of one length, from this position on.
data Span { position: Int, due: Int, step: Int } where step > 0

fn Span.due_at(self, position: Int) -> Int { @due + (position - @position) * @step }

// `position` is the step that it has got to. `before` has the spans of any earlier tempos.
pub type Pulse { pub readonly position: Int, span: Span, before: List<Span> = [] }

pub fn Pulse.new(position: Int, due: Duration, tempo: Tempo) -> Pulse {
  Pulse { position, span: Span { position, due: due.micros(), step: step_length(tempo).micros() } }
}

fn Pulse.due_micros(self) -> Int { @span.due_at(@position) }

fn Pulse.next_due_micros(self) -> Int { @span.due_at(@position + 1) }

pub fn Pulse.due(self) -> Duration { @due_micros() * 1us }

pub fn Pulse.next_due(self) -> Duration { @next_due_micros() * 1us }

// Whether it's too late to play this step.
pub fn Pulse.is_past(self, now: Duration) -> Bool { @due_micros() < now.micros() }

// Sets how long this step and the later ones last.
pub fn Pulse.set_tempo(edit self, tempo: Tempo) {
  claim @position == old @position and @due_micros() == old @due_micros()
  claim @next_due_micros() - @due_micros() == 15_000_000 / tempo

  step = step_length(tempo).micros()
  if step == @span.step { return }
  @before.push(@span)
  @span = Span { position: @position, due: @due_micros(), step }
}

// Goes on by this many steps, whatever the time is.
pub fn Pulse.count_off(edit self, steps: Int) {
  claim @position == old @position + steps
  claim @due_micros() == old @due_micros() + steps * old @span.step

  @position += steps
}

// Goes on to the next step that isn't already past.
pub fn Pulse.advance(edit self, now: Duration) {
  // The beat never slips: however late it is, that step is due just when it always was.
  claim @position > old @position
  claim @due_micros() == old @due_micros() + (@position - old @position) * old @span.step

  // Just the steps that are past are left out.
  claim @due_micros() >= now.micros()
  claim @position == old @position + 1 or @due_micros() - @span.step < now.micros()

  @count_off(max(1, (now.micros() - @due_micros()).ceil_div(@span.step)))
}

// Goes on to the next step that isn't already over, though it may have begun.
pub fn Pulse.catch_up(edit self, now: Duration) {
  claim @position > old @position
  claim @due_micros() == old @due_micros() + (@position - old @position) * old @span.step
  claim @due_micros() + @span.step > now.micros()
  claim @position == old @position + 1 or @due_micros() <= now.micros()

  @count_off(max(1, (now.micros() - @due_micros()).floor_div(@span.step)))
}

// The position of the step that's nearest to a time, by the tempo that it was played at.
pub fn Pulse.nearest(self, time: Duration) -> Int {
  micros = time.micros()
  if micros >= @span.due { return @span.nearest(micros) }
  (@before.last_where(span => span.due <= micros) else @before.first() else @span).nearest(micros)
}

// A tie goes to the later step.
fn Span.nearest(self, time: Int) -> Int {
  claim -@step <= 2 * (time - @due_at(result)) < @step

  @position + (2 * (time - @due) + @step).floor_div(2 * @step)
}
