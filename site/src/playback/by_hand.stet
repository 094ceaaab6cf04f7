// The strokes that the player makes, which sound at once and not on a step.
import ../music/hits { Hit, strokes_of }
import ../music/pattern { Sound, Step }
import ../practice
import ../session
import ../sound/speaker { Speaker, as_heard, page_time }
import ../sound/synth { note_for }
import ../transport
import ./echoes
import ./performances
import ./playhead
import ./recording

// Plays the drum. Practice and "Tap it in" are never under way together, and each has its own idea
// of when a tap came. The two agree unless the page was busy, and heard of the tap late.
pub fn strike(sound: Sound, time_stamp: F64) {
  if practice.is_running { judge_as_of_now(sound) }
  play_now(Hit { drummer: :player, step: playhead.step else 0, sound, is_accented: true })
  if recording.is_on { write_as_of(time_stamp, sound) }
}

// A stall makes a tap look late in practice, which README.md lists as a limit.
fn judge_as_of_now(sound: Sound) { practice.tap(sound, as_heard(page_time())) }

// Writing a tap stalls the page, so the next one has to go by its event's own time.
fn write_as_of(time_stamp: F64, sound: Sound) {
  struck = Duration.from_float_seconds(time_stamp / 1000.0) else panic("it's a time on this page")
  recording.tap(sound, performances.loop_pulse.nearest(as_heard(struck)))
}

// Sounds a stroke that has just been written, unless that would trample on music that's playing.
pub fn preview(step: Step) {
  if transport.mode != :stopped { return }
  for hit in strokes_of(session.current.pattern) {
    if hit.step == step { play_now(hit) }
  }
}

fn play_now(hit: Hit) {
  Speaker.wake()
  Speaker.play(note_for(hit), page_time())
  echoes.show(hit)
}
