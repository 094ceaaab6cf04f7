// Plays the duet round and round, says which step is being heard, and times the player's taps.
import ./echoes
import ./music/hits { Drummer, Hit, knocks_in, strokes_in, strokes_of }
import ./music/pattern { Sound, Step, step_count, steps_per_bar, steps_per_beat }
import ./music/pulse { Pulse }
import ./music/reply { Reply }
import ./practice
import ./session
import ./sound/speaker { Speaker, page_time }
import ./sound/synth { Note, note_for }

// Each step goes to the speaker this early, so that a late timer doesn't make it late.
const lookahead = 90ms

// Practice may have to hold a round's first step back, so its steps may be this late.
const practice_grace = 30ms

pub type Mode = stopped | looping | practicing | comparing(Reply)

pub var mode = Mode.stopped
pub var playhead: Step? = none
pub var muted = Set<Drummer>()
pub var has_click = false
pub var is_recording = false

// The loop's beat, which is at the step that last went to the speaker.
var pulse = Pulse(0, 0s, session.tempo)

// The position of the latest tap. One that's early mustn't be played again an instant later.
var last_tapped: Int? = none

// When practice's latest click is due.
var last_click: Duration? = none

pub live is_looping = @mode == :looping
pub live is_counting_in = @is_recording and @pulse.position < 0

pub fn toggle_playing() {
  switch_to(if @is_looping { :stopped } else { :looping })
}

pub fn toggle_recording() {
  if @is_looping { @is_recording = not @is_recording } else { switch_to(:looping, records: true) }
}

pub fn start_practicing() {
  practice.set_open(true)
  if practice.has_strokes { switch_to(:practicing) }
}

pub fn toggle_practicing() {
  if practice.is_running { switch_to(:stopped) } else { start_practicing() }
}

// Plays a reply's figure and then its answer, once and by themselves.
pub fn compare(reply: Reply) { switch_to(:comparing(reply)) }

pub fn toggle_muted(drummer: Drummer) {
  if @muted.has(drummer) { @muted.swap_remove(drummer) } else { @muted.add(drummer) }
}

pub fn toggle_click() { @has_click = not @has_click }

// Plays the drum now, by hand. In practice that's judged, and while recording, it writes the stroke
// on the nearest step. That goes by the event's `time_stamp`, since a busy page hears of it late.
pub fn strike(sound: Sound, time_stamp: F64) {
  practice.tap(sound)
  play_now(Hit { drummer: :player, step: @playhead else 0, sound, is_accented: true })
  if not @is_recording { return }

  struck = Duration.from_float_seconds(time_stamp / 1000.0) else panic("it's a time on this page")
  position = @pulse.nearest(struck - Speaker.latency())
  if position < 0 { return }
  step = position % step_count
  session.tap_in(step, sound)

  // A pin may have refused the tap, and then the step's own stroke still has to be played.
  if session.current.pattern.sound_at(step) == sound { @last_tapped = position }
}

// Sounds a stroke that has just been written, unless that would trample on music that's playing.
pub fn preview(step: Step) {
  if @mode != :stopped { return }
  for hit in strokes_of(session.current.pattern) {
    if hit.step == step { play_now(hit) }
  }
}

fn play_now(hit: Hit) {
  Speaker.wake()
  Speaker.play(note_for(hit), page_time())
  echoes.show(hit)
}

fn switch_to(next: Mode, records: Bool = false) {
  Speaker.wake()
  show_step.stop()
  @playhead = none
  @mode = next
  @is_recording = records
  @last_tapped = none
  if next == :practicing { practice.begin(practice.speed) } else { practice.end() }
  perform(next)
}

action perform(wanted: Mode) {
  restart if running

  match wanted {
    :stopped => return
    :looping => await play_round_and_round()
    :practicing => await play_practice()
    :comparing(reply) => await play_call_and_answer(reply)
  }

  show_step.stop()
  @playhead = none
  @mode = :stopped
}

fn play_round_and_round() {
  @pulse = starting_now(if @is_recording { -steps_per_bar } else { 0 })
  loop {
    (position, due) = (@pulse.position, @pulse.due())
    step = position.floor_mod(step_count)
    is_clicking = @has_click or @is_recording or position < 0
    if is_clicking and step % steps_per_beat == 0 { Speaker.play(click_on(step), due) }
    send_step(step, audible_hits(position), due)

    @pulse.set_tempo(session.tempo)
    await time_to_send(@pulse.next_due())
    @pulse.advance(page_time())
  }
}

// Plays from each new count-in, for as long as the practice lasts.
fn play_practice() {
  while practice.drill?.origin is some(origin) {
    show_step.stop()
    @playhead = none
    await race(() => await play_rounds(), () => { await until practice.drill?.origin != origin })
  }
}

fn play_rounds() {
  (origin, first) = practice.drill.map(drill => (drill.origin, drill.pulse())) else return
  var beat = first
  loop {
    due = beat.due()
    await time_to_send(due)

    // A round isn't known to be clean until it has been heard to its end, which is too late to send
    // what follows. So this sends the count-in's first click, and holds the next round back.
    if practice.may_count_in_at(due) {
      click_once(0, due)
      await until not practice.may_count_in_at(due)
      if practice.drill?.origin != origin { return }
    }

    if not beat.is_past(page_time() - practice_grace) { send_practice_step(beat.position, due) }
    beat.catch_up(page_time())
  }
}

fn send_practice_step(position: Int, due: Duration) {
  if position < 0 {
    click_once(position + steps_per_bar, due)
    return
  }

  step = practice.stretch.start() + position % practice.stretch.size()
  if @has_click { click_once(step, due) }
  send_step(step, audible_hits(position), due)
}

fn click_once(step: Step, due: Duration) {
  if step % steps_per_beat != 0 or due == @last_click { return }
  Speaker.play(click_on(step), due)
  @last_click = due
}

fn play_call_and_answer(reply: Reply) {
  var beat = starting_now(reply.source.start)
  for step in reply.source.start..reply.source.end() {
    if has_gone(reply) { return }
    await play_step(edit beat, step, strokes_of(session.current.pattern))
  }

  // The pause brings the answer in on its own part of the beat, so that a shift can be heard.
  beat.set_tempo(session.tempo)
  beat.count_off((reply.answer.start - reply.source.end()).floor_mod(steps_per_beat))
  await time_to_send(beat.due())
  for step in reply.answer.start..reply.answer.end() {
    if has_gone(reply) { return }
    await play_step(edit beat, step, knocks_in(reply))
  }

  await sleep(beat.due() + Speaker.latency() - page_time())
}

fn has_gone(reply: Reply) -> Bool {
  session.current.replies.all(other => other.answer != reply.answer or other.source != reply.source)
}

// This is read afresh for each step, so an edit is heard at once.
fn audible_hits(position: Int) -> List<Hit> {
  if position < 0 { return [] }
  strokes = if position == @last_tapped { List<Hit>() } else { strokes_of(session.current.pattern) }
  (strokes + session.knocks).filter(hit => not @muted.has(hit.drummer))
}

fn click_on(step: Step) -> Note {
  Note { voice: :click, volume: if step % steps_per_bar == 0 { 0.2 } else { 0.1 } }
}

// Plays those of the hits that fall on this step, and returns when it's time to send the next.
fn play_step(edit beat: Pulse, step: Step, hits: [Hit]) {
  if not beat.is_past(page_time()) { send_step(step, hits, beat.due()) }
  beat.set_tempo(session.tempo)
  beat.count_off(1)
  await time_to_send(beat.due())
}

fn starting_now(position: Int) -> Pulse { Pulse(position, page_time() + lookahead, session.tempo) }

fn time_to_send(due: Duration) { await sleep(due - lookahead - page_time()) }

fn send_step(step: Step, hits: [Hit], due: Duration) {
  on_step = hits.filter(hit => hit.step == step)
  for hit in on_step { Speaker.play(note_for(hit), due) }
  show_step(step, on_step, due + Speaker.latency())
}

action show_step(step: Step, hits: List<Hit>, heard_at: Duration) {
  overlap if running

  await sleep(heard_at - page_time())
  @playhead = step
  for hit in hits { echoes.show(hit) }
}
