// Sends each step of the loop, of "Hear both" and of practice to the speaker. All three keep the
// beat by a Pulse, send a step a little ahead, and leave it out if it's past. They differ in this:
//
// - The loop may have been asleep all night, so it advances straight to a step that isn't past.
// - "Hear both" is short, and has to stop if its reply goes, so it counts off every step.
// - Practice may have to hold a step back, so it gives each a little grace, and catches up to one
//   that has begun. It keeps to its own speed, where the other two follow the duet's tempo.
import ../music/hits { Hit, knocks_in, strokes_of }
import ../music/pattern { Step, step_count, steps_per_bar, steps_per_beat }
import ../music/pulse { Pulse }
import ../music/reply { Reply }
import ../practice
import ../session
import ../sound/speaker { Speaker, page_time }
import ../sound/synth { Note, note_for }
import ./mix
import ./playhead
import ./recording

// Each step goes to the speaker this early, so that a late timer doesn't make it late.
const lookahead = 90ms

const practice_grace = 30ms

// It's at the step that last went to the speaker.
pub var loop_pulse = Pulse(0, 0s, session.tempo)

// When practice's latest click is due.
var last_click: Duration? = none

// Plays the duet round and round, for Play and "Tap it in".
pub fn play_loop() {
  @loop_pulse = starting_now(if recording.is_on { -steps_per_bar } else { 0 })
  loop {
    send_loop_step(@loop_pulse.position, @loop_pulse.due())
    @loop_pulse.set_tempo(session.tempo)
    await time_to_send(@loop_pulse.next_due())
    @loop_pulse.advance(page_time())
  }
}

fn send_loop_step(position: Int, due: Duration) {
  step = position.floor_mod(step_count)
  is_clicking = mix.has_click or recording.is_on or position < 0
  if is_clicking and is_on_beat(step) { send_click(step, due) }

  var hits = if position < 0 { List<Hit>() } else { mix.audible_hits() }
  if position == recording.last_tapped { hits.retain(hit => hit.drummer != :player) }
  send_step(step, hits, due)
}

// Plays "Hear both", whatever is muted.
pub fn play_call_and_answer(reply: Reply) {
  var pulse = starting_now(0)
  for step in reply.source.start..reply.source.end() {
    if has_gone(reply) { return }
    await play_step(edit pulse, step, strokes_of(session.current.pattern))
  }

  // The pause brings the answer in on its own part of the beat, so that a shift can be heard.
  await let_pass(edit pulse, (reply.answer.start - reply.source.end()).floor_mod(steps_per_beat))
  for step in reply.answer.start..reply.answer.end() {
    if has_gone(reply) { return }
    await play_step(edit pulse, step, knocks_in(reply))
  }

  await sleep(pulse.due() + Speaker.latency() - page_time())
}

fn has_gone(reply: Reply) -> Bool {
  session.current.replies.all(other => other.answer != reply.answer or other.source != reply.source)
}

fn play_step(edit pulse: Pulse, step: Step, hits: [Hit]) {
  if not pulse.is_past(page_time()) { send_step(step, hits, pulse.due()) }
  await let_pass(edit pulse, 1)
}

fn let_pass(edit pulse: Pulse, steps: Int) {
  pulse.set_tempo(session.tempo)
  pulse.count_off(steps)
  await time_to_send(pulse.due())
}

// Plays from each new count-in, for as long as the practice lasts.
pub fn play_practice() {
  while practice.drill?.origin is some(origin) {
    playhead.clear()
    await race(() => await play_rounds(), () => { await until practice.drill?.origin != origin })
  }
}

fn play_rounds() {
  origin = practice.drill?.origin else return
  var pulse = practice.drill?.pulse() else return
  loop {
    due = pulse.due()
    await time_to_send(due)

    // A round isn't known to be clean until it has been heard to its end, which is too late to send
    // what follows. So this sends the count-in's first click, and holds the next round back.
    if practice.may_count_in_at(due) {
      click_once(0, due)
      await until not practice.may_count_in_at(due)
      if practice.drill?.origin != origin { return }
    }

    if not pulse.is_past(page_time() - practice_grace) { send_practice_step(pulse.position, due) }
    pulse.catch_up(page_time())
  }
}

fn send_practice_step(position: Int, due: Duration) {
  if position < 0 {
    click_once(position + steps_per_bar, due)
    return
  }

  step = practice.stretch.start() + position % practice.stretch.size()
  if mix.has_click { click_once(step, due) }
  send_step(step, mix.audible_hits(), due)
}

// The click that's sent in case of a count-in mustn't be sent again by whatever does follow.
fn click_once(step: Step, due: Duration) {
  if not is_on_beat(step) or due == @last_click { return }
  send_click(step, due)
  @last_click = due
}

fn starting_now(position: Int) -> Pulse { Pulse(position, page_time() + lookahead, session.tempo) }

fn time_to_send(due: Duration) { await sleep(due - lookahead - page_time()) }

fn is_on_beat(step: Step) -> Bool { step % steps_per_beat == 0 }

fn send_click(step: Step, due: Duration) {
  Speaker.play(
    Note { voice: :click, volume: if step % steps_per_bar == 0 { 0.2 } else { 0.1 } },
    due,
  )
}

// Sends those of the hits that fall on this step.
fn send_step(step: Step, hits: [Hit], due: Duration) {
  on_step = hits.filter(hit => hit.step == step)
  for hit in on_step { Speaker.play(note_for(hit), due) }
  playhead.show(step, on_step, due + Speaker.latency())
}
