// Why "Repeat bar 1" didn't have the tenant say just what it said in bar 1, twice over.
import ./duet { Duet }
import ./repeating { a_bar_later, is_in_first_bar }

// Unlike a Conflict, none of these refuses the edit.
pub type Hitch = reply_dropped | pin_stays | no_room_for_a_copy

// `after` is what repeating made of `before`.
pub fn between(before: Duet, after: Duet) -> List<Hitch> {
  answers = after.replies.map(reply => reply.answer)
  originals = before.replies.filter(is_in_first_bar).map(reply => reply.answer)
  copies = originals.filter(answer => answers.has(answer)).map(a_bar_later)
  pins = after.pins().filter(pin => not is_in_first_bar(pin)).map(pin => pin.answer)
  Hitch.all.filter(hitch => match hitch {
    :reply_dropped => copies.size < originals.size
    :pin_stays => not copies.is_empty() and pins.any(pin => not copies.has(pin))
    :no_room_for_a_copy =>
      copies.any(it => not answers.has(it) and pins.all(pin => pin.is_apart_from(it)))
  })
}
