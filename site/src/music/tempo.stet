import ./pattern { steps_per_beat }

pub const slowest = 50
pub const fastest = 150

// In beats a minute.
pub type Tempo = Int where slowest <= it <= fastest

pub fn step_length(tempo: Tempo) -> Duration { 1m / (tempo * steps_per_beat) }

expect step_length(60) == 250ms
