// "Repeat bar 1" makes bar 2 a copy of bar 1 in both parts, as far as the Duet's rules allow.
import ./duet { Duet, find_again }
import ./pattern { Pattern, step_count, steps_per_bar }
import ./phrase { Phrase }
import ./reply { Reply }

// Like any edit, this fails with a Conflict if a pin couldn't stay.
pub fn repeated(duet: Duet) -> Duet {
  pattern = duet.pattern.with_first_bar_twice()
  var next = survivors(duet, pattern)
  originals = next.replies.filter(is_in_first_bar).sorted_by(reply => reply.answer.start)
  if originals.is_empty() { return duet.adapted_to(pattern, duet.mood) }

  // A copy is turned down if a pin has its place, or the talkativeness has no room for it.
  for original in originals { _ = next.admit(copy_of(original, pattern)) }

  next
}

// Whether bar 1 has a stroke, and repeating it would change something.
pub fn can_repeat(duet: Duet) -> Bool {
  if duet.pattern.strokes[..steps_per_bar].all(stroke => stroke == :rest) { return false }
  if duet.pattern.with_first_bar_twice() != duet.pattern { return true }
  next = repeated(duet) catch _ { panic("the same pattern can't conflict with a pin") }

  // The order of the replies is neither seen nor heard.
  next.replies.size != duet.replies.size or next.replies.any(reply => not duet.replies.has(reply))
}

// A rule that kept the tenant from repeating just what it said in bar 1.
pub type Hitch = figure_lost | pin_stays | too_few_knocks

// `after` is what repeating made of `before`.
pub fn hitches(before: Duet, after: Duet) -> List<Hitch> {
  answers = after.replies.map(reply => reply.answer)
  originals = before.replies.filter(is_in_first_bar).map(reply => reply.answer)
  copies = originals.filter(answer => answers.has(answer)).map(a_bar_later)
  pins = after.pins().filter(pin => not is_in_first_bar(pin)).map(pin => pin.answer)
  Hitch.all.filter(hitch => match hitch {
    :figure_lost => copies.size < originals.size
    :pin_stays => not copies.is_empty() and pins.any(pin => not copies.has(pin))
    :too_few_knocks =>
      copies.any(it => not answers.has(it) and pins.all(pin => pin.is_apart_from(it)))
  })
}

// The pins, and the replies in bar 1 whose knocks the new pattern still plays.
fn survivors(duet: Duet, pattern: Pattern) -> Duet {
  var next = Duet.unanswered(pattern, duet.mood)
  for reply in duet.replies {
    if reply.is_pinned {
      next.carry_over(reply)
    } else if is_in_first_bar(reply) {
      // The part of a figure that was borrowed can outlast the whole of it.
      source =
        find_again(reply.source, pattern) else find_again(reply.answer, pattern) else continue
      _ = next.admit(Reply { ..reply, source })
    }
  }

  next
}

// Strokes that are played only across the bar line have no place in bar 2, so their credit stays.
fn copy_of(original: Reply, pattern: Pattern) -> Reply {
  source = find_in_second_bar(original.source, pattern)
    else find_in_second_bar(original.answer, pattern)
    else original.source
  Reply { source, answer: a_bar_later(original.answer) }
}

// Looks for a figure on its own steps of bar 2, and then anywhere else in that bar.
fn find_in_second_bar(figure: Phrase, pattern: Pattern) -> Phrase? {
  if Phrase.at(steps_per_bar + figure.start % steps_per_bar, figure.sounds) is some(twin) {
    if twin.is_played_in(pattern) { return twin }
  }

  for start in steps_per_bar..step_count {
    moved = Phrase.at(start, figure.sounds) else continue
    if moved.is_played_in(pattern) { return moved }
  }

  none
}

fn a_bar_later(phrase: Phrase) -> Phrase {
  Phrase { ..phrase, start: phrase.start + steps_per_bar }
}

fn is_in_first_bar(reply: Reply) -> Bool { reply.answer.end() <= steps_per_bar }
