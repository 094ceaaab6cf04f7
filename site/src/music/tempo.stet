import ./pattern { steps_per_beat }

pub const slowest = 50
pub const fastest = 150

// In beats a minute.
pub type Tempo = Int where slowest <= it <= fastest

pub fn step_length(tempo: Tempo) -> Duration { 1m / (tempo * steps_per_beat) }

// The nearest whole number of steps in a time, which may be negative.
pub fn steps_in(time: Duration, tempo: Tempo) -> Int {
  step = step_length(tempo)
  (time + step / 2).micros().floor_div(step.micros())
}

expect step_length(60) == 250ms
expect [-126ms, -124ms, 124ms, 126ms].map(time => steps_in(time, 60)) == [-1, 0, 0, 1]
