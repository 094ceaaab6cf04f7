// All that's ever seen of the tenant is two eyes. They hang back when it's shy, tilt when it's
// syncopated, follow the playhead, and close when it has nothing to say.
import ../music/mood { max_talkativeness }
import ../music/pattern { step_count }
import ../playback/playhead
import ../session

pub view SoundHole(is_knocking: Bool) {
  live shyness = 1.0 - F64(session.current.mood.talkativeness) / F64(max_talkativeness)
  live gaze = playhead.step.map(step => 9.0 * F64(step) / F64(step_count) - 4.5) else 0.0

  <g transform="translate(185 214)" class.knocking={is_knocking}>
    <circle class="rosette" r="52"/>
    <circle class="hole" r="45"/>
    <g
      class="eyes"
      style.translate="{10.0 * @shyness}px {20.0 * @shyness - 4.0}px"
      style.scale="{1.2 - 0.6 * @shyness}"
      style.rotate="{-2 * session.current.mood.syncopation}deg"
    >
      for x in [-14, 14] {
        if session.knocks.is_empty() {
          <path class="closed-eye" d="M {x - 9} 0 q 9 9 18 0"/>
        } else {
          <g class="open-eye">
            <ellipse class="white" cx={x} rx="11" ry="13.5"/>
            <g class="look" style.translate="{@gaze}px">
              <circle class="pupil" cx={x} cy="3" r="5.8"/>
              <circle class="white" cx={x - 2} cy="0.5" r="1.7"/>
            </g>
          </g>
        }
      }
    </g>
  </g>
}
