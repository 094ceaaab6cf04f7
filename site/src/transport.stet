// What the page is playing, and the controls that go from one mode to another.
import ./music/reply { Reply }
import ./playback/performances
import ./playback/playhead
import ./playback/recording
import ./practice
import ./sound/speaker { Speaker }

pub type Mode = stopped | looping | practicing | comparing(Reply)

pub var mode = Mode.stopped

pub live is_looping = @mode == :looping
pub live is_counting_in = recording.is_on and performances.loop_pulse.position < 0

pub fn toggle_playing() {
  switch_to(if @is_looping { :stopped } else { :looping })
}

pub fn toggle_recording() {
  if @is_looping { recording.toggle() } else { switch_to(:looping, records: true) }
}

pub fn start_practicing() {
  practice.set_open(true)
  if practice.has_strokes { switch_to(:practicing) }
}

pub fn toggle_practicing() {
  if practice.is_running { switch_to(:stopped) } else { start_practicing() }
}

// Plays a reply's figure and then its answer, once and by themselves.
pub fn compare(reply: Reply) { switch_to(:comparing(reply)) }

fn switch_to(next: Mode, records: Bool = false) {
  Speaker.wake()
  playhead.clear()
  @mode = next
  recording.start_over(records)
  if next == :practicing { practice.begin(practice.speed) } else { practice.end() }
  perform(next)
}

action perform(wanted: Mode) {
  restart if running

  match wanted {
    :stopped => return
    :looping => await performances.play_loop()
    :practicing => await performances.play_practice()
    :comparing(reply) => await performances.play_call_and_answer(reply)
  }

  playhead.clear()
  @mode = :stopped
}
