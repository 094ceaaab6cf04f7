// Works out the drum's sounds, a sample at a time. Each is a few ringing tones of the wood, and a
// burst of noise for the hand and the snare wires.
import math { tau }
import random
import ../music/hits { Drummer, Hit }
import ../music/pattern { Sound }

pub const sample_rate = 44_100

pub type Voice = bass | slap | low_knock | high_knock | click

// One playing of a voice. `pan` goes from -1 on the left to 1 on the right.
pub data Note { voice: Voice, volume: F64, pan: F64 = 0.0 }

// The two drummers sit a little apart, which makes their parts easier to follow.
pub fn note_for(hit: Hit) -> Note {
  Note {
    voice: voice_of(hit.drummer, hit.sound),
    volume: if hit.is_accented { 0.62 } else { 0.3 },
    pan: if hit.drummer == :player { -0.2 } else { 0.35 },
  }
}

table voice_of(drummer: Drummer, sound: Sound) -> Voice {
  :player | :bass => :bass
  :player | _     => :slap
  :tenant | :bass => :low_knock
  :tenant | _     => :high_knock
}

// `fade` is the time in seconds that a sound takes to fall to about a third.
type Ring { hertz: F64, level: F64, fade: F64 }

// `bend` is how sharp the tones start, as the panel is stretched by the blow. The noise is
// strongest around its own `hertz`.
type Recipe { tones: List<Ring>, noise: Ring, bend: F64 }

fn ring(hertz: F64, level: F64, fade: F64) -> Ring { Ring { hertz, level, fade } }

// The bass has overtones so that a phone's speaker can play it. The tenant's knuckles are heard
// through the wood, so they're hollow, pitched and have no rattle.
fn recipe_for(voice: Voice) -> Recipe {
  match voice {
    :bass => Recipe {
      tones: [
        ring(72.0, 1.0, 0.085), ring(148.0, 0.55, 0.05), ring(236.0, 0.35, 0.03),
        ring(410.0, 0.2, 0.015),
      ],
      noise: ring(1100.0, 0.3, 0.018),
      bend: 0.6,
    }
    :slap => Recipe {
      tones: [ring(205.0, 0.35, 0.035), ring(520.0, 0.35, 0.016), ring(1350.0, 0.3, 0.008)],
      noise: ring(3600.0, 2.0, 0.042),
      bend: 0.15,
    }
    :low_knock => Recipe {
      tones: [ring(220.0, 1.0, 0.048), ring(362.0, 0.55, 0.028), ring(615.0, 0.4, 0.014)],
      noise: ring(800.0, 1.0, 0.004),
      bend: 0.12,
    }
    :high_knock => Recipe {
      tones: [
        ring(587.0, 1.0, 0.032), ring(905.0, 0.45, 0.018), ring(1580.0, 0.25, 0.008),
        ring(220.0, 0.2, 0.03),
      ],
      noise: ring(1700.0, 0.8, 0.003),
      bend: 0.06,
    }
    :click => Recipe {
      tones: [ring(2100.0, 1.0, 0.007)],
      noise: ring(5000.0, 0.3, 0.002),
      bend: 0.0,
    }
  }
}

const sample_count = sample_rate * 6 / 10
const attack_seconds = 0.0006
const bend_seconds = 0.012

// The loudest sample is at full scale.
pub fn samples_of(voice: Voice) -> List<F32> {
  recipe = recipe_for(voice)
  var samples = noise_around(recipe.noise.hertz)
  for i in 0..samples.size {
    samples[i] = recipe.sample_at(F64(i) / F64(sample_rate), samples[i])
  }

  peak = samples.map(sample => sample.abs()).max() else panic("there are samples")
  samples.map(sample => F32(sample / peak))
}

fn Recipe.sample_at(self, time: F64, noise: F64) -> F64 {
  bent_time = time + @bend * bend_seconds * (1.0 - (-time / bend_seconds).exp())
  wood = @tones.sum(tone => tone.level_at(time) * (tau * tone.hertz * bent_time).sin())
  (wood + noise * @noise.level_at(time)) * min(time / attack_seconds, 1.0)
}

fn Ring.level_at(self, time: F64) -> F64 { @level * (-time / @fade).exp() }

// White noise through a broad band-pass filter. It's the same each time.
fn noise_around(hertz: F64) -> List<F64> {
  tuning = 2.0 * (tau / 2.0 * hertz / F64(sample_rate)).sin()
  var dice = random.new(1)
  var noise = List<F64>(), low = 0.0, band = 0.0
  for _ in 0..sample_count {
    low += tuning * band
    band += tuning * (2.0 * dice.float() - 1.0 - low - band)
    noise.push(band)
  }

  noise
}
