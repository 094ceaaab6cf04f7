// Plays the duet round and round, and says which step is being heard.
import ./echoes
import ./music/hits { Drummer, Hit, knocks_in, strokes_in, strokes_of }
import ./music/pattern { Sound, Step, step_count, steps_per_bar, steps_per_beat }
import ./music/reply { Reply }
import ./music/tempo { step_length }
import ./session
import ./sound/speaker { Speaker, page_time }
import ./sound/synth { Note, note_for }

// Each step goes to the speaker this early, so that a late timer doesn't make it late.
const lookahead = 90ms

pub type Mode = stopped | looping | comparing(Reply)

pub var mode = Mode.stopped
pub var playhead: Step? = none
pub var muted = Set<Drummer>()
pub var has_click = false

pub live is_looping = @mode == :looping

pub fn toggle_playing() {
  switch_to(if @is_looping { :stopped } else { :looping })
}

// Plays a reply's figure and then its answer, once and by themselves.
pub fn compare(reply: Reply) { switch_to(:comparing(reply)) }

pub fn toggle_muted(drummer: Drummer) {
  if @muted.has(drummer) { @muted.swap_remove(drummer) } else { @muted.add(drummer) }
}

pub fn toggle_click() { @has_click = not @has_click }

// Plays the drum now, by hand.
pub fn strike(sound: Sound) {
  hit = Hit { drummer: :player, step: @playhead else 0, sound, is_accented: true }
  Speaker.wake()
  Speaker.play(note_for(hit), page_time())
  echoes.show(hit)
}

fn switch_to(next: Mode) {
  Speaker.wake()
  show_step.stop()
  @playhead = none
  @mode = next
  perform(next)
}

action perform(wanted: Mode) {
  restart if running

  match wanted {
    :stopped => return
    :looping => await play_round_and_round()
    :comparing(reply) => await play_call_and_answer(reply)
  }

  show_step.stop()
  @playhead = none
  @mode = :stopped
}

fn play_round_and_round() {
  var due = page_time() + lookahead
  loop {
    for step in 0..step_count {
      if @has_click and step % steps_per_beat == 0 { Speaker.play(click_on(step), due) }
      due = await play_step(step, audible_hits(), due)
    }
  }
}

fn play_call_and_answer(reply: Reply) {
  var due = page_time() + lookahead
  for step in reply.source.start..reply.source.end() {
    if has_gone(reply) { return }
    due = await play_step(step, strokes_of(session.current.pattern), due)
  }

  // The pause brings the answer in on its own part of the beat, so that a shift can be heard.
  pause = (reply.answer.start - reply.source.end()).floor_mod(steps_per_beat)
  due += step_length(session.tempo) * pause
  for step in reply.answer.start..reply.answer.end() {
    await sleep(due - lookahead - page_time())
    if has_gone(reply) { return }
    due = await play_step(step, knocks_in(reply), due)
  }

  await sleep(due + Speaker.latency() - page_time())
}

fn has_gone(reply: Reply) -> Bool {
  session.current.replies.all(other => other.answer != reply.answer)
}

// This is read afresh for each step, so an edit is heard at once.
fn audible_hits() -> List<Hit> {
  (strokes_of(session.current.pattern) + session.knocks).filter(hit => not @muted.has(hit.drummer))
}

fn click_on(step: Step) -> Note {
  Note { voice: :click, volume: if step % steps_per_bar == 0 { 0.2 } else { 0.1 } }
}

// Plays those of the hits that fall on this step, and returns when it's time to send the next
// step, with the time that it's due. After a stall it carries on, and doesn't rush to catch up.
fn play_step(step: Step, hits: [Hit], due: Duration) -> Duration {
  on_step = hits.filter(hit => hit.step == step)
  for hit in on_step { Speaker.play(note_for(hit), due) }
  show_step(step, on_step, due + Speaker.latency())

  next = due + step_length(session.tempo)
  await sleep(next - lookahead - page_time())
  max(next, page_time())
}

action show_step(step: Step, hits: List<Hit>, heard_at: Duration) {
  overlap if running

  await sleep(heard_at - page_time())
  @playhead = step
  for hit in hits { echoes.show(hit) }
}
