// What the player has chosen to practice, and how it's going. This only ever reads the duet.
import ./music/drill { Drill }
import ./music/hits { Drummer, strokes_of }
import ./music/stretch { Stretch }
import ./music/tempo { Tempo }
import ./session
import ./sound/speaker { page_time }

// A count-in waits this long to begin, so that dragging a slider doesn't set off a rattle of
// clicks.
const pause = 250ms

pub var is_open = false
pub var part = Drummer.player
pub var stretch = Stretch {}
var chosen_speed: Tempo? = none

// The practice that's under way.
pub var drill: Drill? = none

pub live is_running = @drill is not none
pub live speed = @drill?.speed else @chosen_speed else session.tempo

live hits = if @part == :player { strokes_of(session.current.pattern) } else { session.knocks }
live sounds = @stretch.sounds_of(@hits)
pub live has_strokes = @sounds.any(sound => sound != :rest)

pub fn set_open(is_wanted: Bool) { @is_open = is_wanted }

pub fn choose_part(drummer: Drummer) { @part = drummer }

pub fn choose_stretch(beats: Stretch) { @stretch = beats }

pub fn choose_speed(beats_a_minute: Tempo) {
  @chosen_speed = beats_a_minute
  start_over(beats_a_minute)
}

task follow_what_is_to_be_played {
  restart on @part, @stretch, @sounds

  start_over(@speed)
}

fn start_over(beats_a_minute: Tempo) {
  if @is_running { begin(beats_a_minute) }
}

pub fn begin(beats_a_minute: Tempo) {
  start = page_time() + pause
  @drill = if @has_strokes { Drill(@sounds, beats_a_minute, start.micros()) } else { none }
}

pub fn end() { @drill = none }
