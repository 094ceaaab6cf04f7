// A pattern drawn small, with the score's shapes: slaps above, basses below, and accents in red.
// A menu may have hundreds of these, so it has few elements.
import ../music/hits { strokes_of }
import ../music/pattern { Pattern }

const diamond = "m 0 0.55 l 0.48 0.5 l -0.48 0.5 l -0.48 -0.5 z"
const circle = "m 0 2.13 a 0.42 0.42 0 0 0 0 0.84 a 0.42 0.42 0 0 0 0 -0.84 z"

pub view Miniature(pattern: Pattern) {
  // A step is one unit wide.
  <svg class="miniature" viewBox="-1 0 33 3.6" aria-hidden="true">
    <path class="beat-lines" d="M 3.5 1.8 H 28"/>
    <path class="bar-line" d="M 15.5 0 v 3.6"/>
    <path class="soft" d={marks(pattern, false)}/>
    <path class="hard" d={marks(pattern, true)}/>
  </svg>
}

fn marks(pattern: Pattern, is_accented: Bool) -> Text {
  var path = ""
  for stroke in strokes_of(pattern) {
    if stroke.is_accented != is_accented { continue }
    path.add("M {stroke.step} 0 {if stroke.sound == :bass { circle } else { diamond }} ")
  }

  path
}
