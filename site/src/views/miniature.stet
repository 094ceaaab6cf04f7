// A pattern drawn small, with the score's shapes: slaps above, basses below, and accents in red.
import ../music/hits { strokes_of }
import ../music/pattern { Pattern, step_count, steps_per_bar, steps_per_beat }

pub view Miniature(pattern: Pattern) {
  // A step is one unit wide.
  <svg class="miniature" viewBox="-1 0 33 3.6" aria-hidden="true">
    for step in steps_per_beat..step_count by steps_per_beat {
      <path class="beat-line" class.bar-line={step == steps_per_bar} d="M {step} 0 m -0.5 0 v 3.6"/>
    }
    for stroke in strokes_of(pattern) key stroke.step {
      <g class="mark" class.hard={stroke.is_accented} transform="translate({stroke.step})">
        if stroke.sound == :bass {
          <circle cy="2.55" r="0.42"/>
        } else {
          <path d="M 0 0.55 l 0.48 0.5 l -0.48 0.5 l -0.48 -0.5 Z"/>
        }
      </g>
    }
  </svg>
}
