// "Tap it in", which writes the player's taps into the pattern while the loop plays.
import ../music/pattern { Sound, step_count }
import ../session

pub var is_on = false

// The position of the latest tap. One that's early mustn't be played again an instant later.
pub var last_tapped: Int? = none

pub fn start_over(is_wanted: Bool) {
  @is_on = is_wanted
  @last_tapped = none
}

pub fn toggle() { @is_on = not @is_on }

// `position` is that of the loop's nearest step, which is negative in the count-in.
pub fn tap(sound: Sound, position: Int) {
  if position < 0 { return }
  step = position % step_count
  session.tap_in(step, sound)

  // A pin may have refused the tap, and then the step's own stroke still has to be played.
  if session.current.pattern.sound_at(step) == sound { @last_tapped = position }
}
