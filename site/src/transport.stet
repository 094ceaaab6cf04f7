// Plays the duet round and round, and says which step is being heard.
import ./music/hits { Drummer, Hit, strokes_of }
import ./music/pattern { Step, step_count, steps_per_bar, steps_per_beat }
import ./music/tempo { step_length }
import ./session
import ./sound/speaker { Speaker, page_time }
import ./sound/synth { Note, note_for }

// Each step goes to the speaker this early, so that a late timer doesn't make it late.
const lookahead = 90ms

pub var is_playing = false
pub var playhead: Step? = none
pub var muted = Set<Drummer>()
pub var has_click = false

pub fn toggle_playing() {
  Speaker.wake()
  @is_playing = not @is_playing
  show_step.stop()
  @playhead = none
}

pub fn toggle_muted(drummer: Drummer) {
  if @muted.has(drummer) { @muted.swap_remove(drummer) } else { @muted.add(drummer) }
}

pub fn toggle_click() { @has_click = not @has_click }

task keep_time {
  run while @is_playing

  var due = page_time() + lookahead
  loop {
    for step in 0..step_count {
      if @has_click and step % steps_per_beat == 0 { Speaker.play(click_on(step), due) }
      due = await play_step(step, audible_hits(), due)
    }
  }
}

// This is read afresh for each step, so an edit is heard at once.
fn audible_hits() -> List<Hit> {
  (strokes_of(session.current.pattern) + session.knocks).filter(hit => not @muted.has(hit.drummer))
}

fn click_on(step: Step) -> Note {
  Note { voice: :click, volume: if step % steps_per_bar == 0 { 0.2 } else { 0.1 } }
}

// Plays those of the hits that fall on this step, and returns when it's time to send the next
// step, with the time that it's due. After a stall it carries on, and doesn't rush to catch up.
fn play_step(step: Step, hits: [Hit], due: Duration) -> Duration {
  on_step = hits.filter(hit => hit.step == step)
  for hit in on_step { Speaker.play(note_for(hit), due) }
  show_step(step, due + Speaker.latency())

  next = due + step_length(session.tempo)
  await sleep(next - lookahead - page_time())
  max(next, page_time())
}

action show_step(step: Step, heard_at: Duration) {
  overlap if running

  await sleep(heard_at - page_time())
  @playhead = step
}
