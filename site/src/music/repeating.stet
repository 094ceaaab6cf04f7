// "Repeat bar 1" makes bar 2 a copy of bar 1 in both parts, as far as the Duet's rules allow.
// repeating_spec.stet spells out the words in these claims.
import ./duet { Duet, would_break }
import ./pattern { Pattern, steps_per_bar }
import ./phrase { Phrase }
import ./reply { Reply, count_knocks }
import ./searching { find_again, find_in_second_bar, has_figure, second_bar_has }

part repeating_spec

// Like any edit, this fails with a Conflict if a pin couldn't stay.
pub fn repeated(duet: Duet) -> Duet {
  claim fails == any pin in duet.pins() { would_break(duet.pattern.with_first_bar_twice(), pin) }
  claim if succeeds { copies_just_the_first_bar(duet, result) }
  claim if succeeds { keeps_every_pin(duet, result) }
  claim if succeeds { pins_nothing_else(duet, result) }
  claim if succeeds { keeps_what_is_repeatable(duet, result) }
  claim if succeeds { repeats_what_it_can(duet, result) }
  claim if succeeds and has_anything_to_repeat(duet, result) { adds_nothing_new(duet, result) }
  claim if succeeds and has_anything_to_repeat(duet, result) { credits_its_copies(result) }

  pattern = duet.pattern.with_first_bar_twice()
  kept = survivors(duet, pattern)
  prove every original in kept.replies { was_repeatable(original, duet, pattern) } by {
    a_figure_has_its_parts(original, pattern)
  }

  if kept.replies.any(is_in_first_bar) {
    with_copies(kept)
  } else {
    duet.adapted_to(pattern, duet.mood)
  }
}

// Whether bar 1 has a stroke, and repeating it would change something.
pub fn can_repeat(duet: Duet) -> Bool {
  if duet.pattern.strokes[..steps_per_bar].all(stroke => stroke == :rest) { return false }
  if duet.pattern.with_first_bar_twice() != duet.pattern { return true }
  next = repeated(duet) catch _ { panic("the same pattern can't conflict with a pin") }

  // The order of the replies is neither seen nor heard.
  next.replies.size != duet.replies.size or next.replies.any(reply => not duet.replies.has(reply))
}

// The pins, and the replies in bar 1 whose knocks the new pattern still plays.
fn survivors(duet: Duet, pattern: Pattern) -> Duet {
  proved require every step in 0..16 { pattern.strokes[step] == duet.pattern.strokes[step] }
  claim fails == any reply in duet.replies { reply.is_pinned and would_break(pattern, reply) }
  claim if succeeds { result.pattern == pattern and result.mood == duet.mood }
  claim if succeeds { are_survivors(result.replies, duet.replies, pattern) }

  var next = Duet.unanswered(pattern, duet.mood)
  for done, reply in duet.replies {
    invariant count_knocks(next.replies) <= count_knocks(duet.replies[..done])
    invariant are_survivors(next.replies, duet.replies[..done], pattern)

    if reply.is_pinned { next.carry_over(reply) } else { keep_if_repeatable(edit next, reply) }
  }

  next
}

fn keep_if_repeatable(edit duet: Duet, reply: Reply) {
  proved require not reply.is_pinned and has_room_to_keep(duet, reply)
  claim duet.pattern == old duet.pattern and duet.mood == old duet.mood
  claim gains_it_if_repeatable(old duet, duet, reply)

  if not is_in_first_bar(reply) { return }

  // The part of a figure that was borrowed can outlast the whole of it.
  source =
    find_again(reply.source, duet.pattern) else find_again(reply.answer, duet.pattern) else return
  proof a_figure_has_its_parts(Reply { ..reply, source }, duet.pattern)
  _ = duet.admit(Reply { ..reply, source })
}

// Says each reply in bar 1 again, from first to last.
fn with_copies(kept: Duet) -> Duet {
  proved require has_bars_alike(kept.pattern)
  proved require every reply in kept.replies { reply.is_pinned or is_in_first_bar(reply) }
  claim result.pattern == kept.pattern and result.mood == kept.mood
  claim every reply in kept.replies { result.replies.has(reply) }
  claim every said in result.replies { is_kept_or_copied(said, kept) }
  claim every reply in kept.replies {
    if is_in_first_bar(reply) { is_repeated_if_it_can_be(reply, result) }
  }

  var next = kept
  originals = kept.replies.filter(is_in_first_bar).sorted_by(reply => reply.answer.start)
  for done, original in originals {
    invariant next.pattern == kept.pattern and next.mood == kept.mood
    invariant every reply in kept.replies { next.replies.has(reply) }
    invariant every said in next.replies { is_kept_or_copied(said, kept) }
    invariant every it in originals[..done] { is_repeated_if_it_can_be(it, next) }

    prove kept.replies.has(original) and is_in_first_bar(original)
    prove every other in kept.replies {
      other == original or other.answer.is_apart_from(original.answer)
    }

    add_copy(edit next, original)
  }

  next
}

// The copy is turned down if a pin has its place, or the talkativeness has no room for it.
fn add_copy(edit duet: Duet, original: Reply) {
  proved require has_bars_alike(duet.pattern)
  proved require duet.replies.has(original) and is_in_first_bar(original)
  proved require has_only_pins_in_the_way(duet, original)
  claim duet.pattern == old duet.pattern and duet.mood == old duet.mood
  claim is_repeated_if_it_can_be(original, duet)
  claim gains_at_most_a_copy(old duet, duet, original)

  again = copy_of(original, duet.pattern)
  prove again.answer.avoids_accents_of(duet.pattern)
  _ = duet.admit(again)
}

// Strokes that are played only across the bar line have no place in bar 2, so their credit stays.
fn copy_of(original: Reply, pattern: Pattern) -> Reply {
  proved require is_in_first_bar(original) and original.source.is_played_in(pattern)
  claim is_copy(result.answer, original.answer) and not result.is_pinned
  claim result.source.is_played_in(pattern) and is_credited_to_second_bar(result, pattern)

  source = find_in_second_bar(original.source, pattern)
    else find_in_second_bar(original.answer, pattern)
    else original.source
  Reply { source, answer: a_bar_later(original.answer) }
}

pub fn a_bar_later(phrase: Phrase) -> Phrase {
  Phrase { ..phrase, start: phrase.start + steps_per_bar }
}

pub fn is_in_first_bar(reply: Reply) -> Bool { reply.answer.end() <= steps_per_bar }
