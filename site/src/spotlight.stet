// Which reply the score should light up, along with its figure and the ribbon between them.
import ./music/phrase { Phrase }
import ./music/reply { Reply }
import ./playback/playhead
import ./session
import ./transport

var pointed_at: Phrase? = none

// Lights a view's reply while the pointer is in it. A view hears no event if it's removed under the
// pointer, or is given another reply, so the light belongs to a task that ends then.
pub helper hover(reply: Reply) {
  var is_inside = false

  pub fn enter() { @is_inside = true }

  pub fn leave() { @is_inside = false }

  task shine {
    run while @is_inside
    restart on reply.answer

    @pointed_at = reply.answer
    on_exit(() => @pointed_at = none)
    await sleep(forever)
  }
}

pub fn is_on(reply: Reply) -> Bool {
  if @pointed_at == reply.answer { return true }
  match transport.mode {
    :stopped => false
    :looping | :practicing => playhead.step is some(step) and reply.answer.covers(step)
    :comparing(compared) => compared.answer == reply.answer
  }
}

pub fn is_on_figure(place: Phrase) -> Bool {
  session.current.replies.any(reply => reply.source == place and is_on(reply))
}
