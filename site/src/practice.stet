// What the player has chosen to practice, and how it's going. This only ever reads the duet.
import ./music/drill { Drill }
import ./music/hits { Drummer, strokes_of }
import ./music/marks { Mark, marks_of, marks_so_far }
import ./music/pattern { Sound }
import ./music/review { Review }
import ./music/round { Round }
import ./music/stretch { Stretch }
import ./music/tempo { Tempo }
import ./session
import ./sound/speaker { as_heard, page_time }

// A count-in waits this long to begin, so that dragging a slider doesn't set off a rattle of
// clicks.
const pause = 250ms

pub var is_open = false
pub var part = Drummer.player
pub var stretch = Stretch {}
pub var works_up = false
var chosen_speed: Tempo? = none

// The practice that's under way.
pub var drill: Drill? = none

// The finished rounds of a practice that has been stopped.
var results: List<Round> = []

pub live is_running = @drill is not none
pub live speed = @drill?.speed else @chosen_speed else session.tempo

pub live is_counting_in = @drill is some(drill) and drill.elapsed() < 0
pub live round_count = @drill?.finished.size else @results.size

pub live last_round = if @drill is some(drill) {
  copy drill.finished.last()
} else {
  copy @results.last()
}

pub live marks = @drill.map(marks_so_far) else @last_round.map(marks_of) else List<Mark>()
pub live review = if @results.is_empty() { none } else { some(Review.of(@results, @stretch)) }

live goal = if @works_up { some(session.tempo) } else { none }
live hits = if @part == :player { strokes_of(session.current.pattern) } else { session.knocks }
live sounds = @stretch.sounds_of(@hits)
pub live has_strokes = @sounds.any(sound => sound != :rest)

pub fn set_open(is_wanted: Bool) { @is_open = is_wanted }

pub fn choose_part(drummer: Drummer) { @part = drummer }

pub fn choose_stretch(beats: Stretch) { @stretch = beats }

pub fn choose_speed(beats_a_minute: Tempo) {
  @chosen_speed = beats_a_minute
  start_over(beats_a_minute)
}

pub fn set_work_up(is_wanted: Bool) { @works_up = is_wanted }

task follow_what_is_to_be_played {
  restart on @part, @stretch, @sounds

  start_over(@speed)
}

fn start_over(beats_a_minute: Tempo) {
  if @is_running { begin(beats_a_minute) } else { @results = [] }
}

pub fn begin(beats_a_minute: Tempo) {
  @results = []
  start = page_time() + pause
  @drill = if @has_strokes { Drill(@sounds, beats_a_minute, start) } else { none }
}

pub fn end() {
  catch_up(heard_now())
  if @drill.take() is some(stopped) { @results = stopped.finished }
}

pub fn tap(sound: Sound, time: Duration) {
  catch_up(time)
  if edit @drill is some(drill) { drill.tap(sound) }
}

task keep_time {
  restart on @drill?.origin

  while @drill?.next_deadline() is some(deadline) {
    await sleep(deadline - heard_now())
    catch_up(heard_now())
  }
}

fn catch_up(time: Duration) {
  if not @is_running { return }
  (tempo, before) = (@goal, @speed)
  if edit @drill is some(drill) { drill.advance(time, tempo) }
  if @speed != before { @chosen_speed = @speed }
}

// Whether a faster count-in may yet begin at this time, in place of the next round.
pub fn may_count_in_at(time: Duration) -> Bool {
  @drill is some(drill) and drill.may_count_in_at(time, @goal)
}

fn heard_now() -> Duration { as_heard(page_time()) }
