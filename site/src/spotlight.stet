// Which reply the score should light up, along with its figure and the ribbon between them.
import ./music/phrase { Phrase }
import ./music/reply { Reply }
import ./session
import ./transport

var pointed_at: Phrase? = none

pub fn point_at(reply: Reply) { @pointed_at = reply.answer }

pub fn point_away() { @pointed_at = none }

pub fn is_on(reply: Reply) -> Bool {
  if @pointed_at == reply.answer { return true }
  match transport.mode {
    :stopped => false
    :looping => transport.playhead is some(step) and reply.answer.covers(step)
    :comparing(compared) => compared.answer == reply.answer
  }
}

pub fn is_on_figure(place: Phrase) -> Bool {
  session.current.replies.any(reply => reply.source == place and is_on(reply))
}
