// "Repeat bar 1" makes bar 2 a copy of bar 1 in both parts, as far as the Duet's rules allow.
import ./duet { Duet, find_again, has_figure, would_break }
import ./pattern { Pattern, Sound, step_count, steps_per_bar }
import ./phrase { Phrase }
import ./reply { Reply, count_knocks }

// Whether a reply is wholly in bar 1, and the pattern still has what it borrowed.
spec fn is_repeatable(reply: Reply, pattern: Pattern) -> Bool {
  reply.answer.start + reply.answer.sounds.size <= 16 and has_figure(pattern, reply.answer.sounds)
}

spec fn is_copy(later: Phrase, original: Phrase) -> Bool {
  later.start == original.start + 16 and later.sounds == original.sounds
}

// It's said again in bar 2, unless a pin has its place or the talkativeness has no room for it.
spec fn is_repeated_if_it_can_be(original: Reply, duet: Duet) -> Bool {
  (start, end) = (original.answer.start + 16, original.answer.end() + 16)
  (any again in duet.replies { is_copy(again.answer, original.answer) })
    or (any pin in duet.replies {
      pin.is_pinned and pin.answer.start < end and start < pin.answer.end()
    })
    or count_knocks(duet.replies) + original.knock_count() > duet.mood.talkativeness
}

// Like any edit, this fails with a Conflict if a pin couldn't stay.
pub fn repeated(duet: Duet) -> Duet {
  // Bar 1 and the dials don't change, and bar 2 is a copy of bar 1.
  claim if succeeds {
    result.mood == duet.mood and every step in 0..32 {
      result.pattern.strokes[step] == duet.pattern.strokes[step % 16]
    }
  }

  // Pins stay put wherever they are, nothing else is pinned, and only a pin can refuse the edit.
  claim if succeeds {
    every pin in duet.pins() { result.keeps(pin) }
  }

  claim if succeeds {
    every pin in result.pins() { duet.keeps(pin) }
  }

  claim fails == any pin in duet.pins() { would_break(duet.pattern.with_first_bar_twice(), pin) }

  // The answer that the player liked isn't lost, and it's said again wherever the rules allow.
  claim if succeeds {
    every reply in duet.replies {
      if is_repeatable(reply, result.pattern) {
        any kept in result.replies { kept.answer == reply.answer }
      }
    }
  }

  claim if succeeds {
    every reply in duet.replies {
      if is_repeatable(reply, result.pattern) { is_repeated_if_it_can_be(reply, result) }
    }
  }

  // With anything to repeat, the tenant adds nothing new.
  claim if succeeds and (any reply in duet.replies { is_repeatable(reply, result.pattern) }) {
    every said in result.replies {
      said.is_pinned or any reply in duet.replies {
        is_repeatable(reply, result.pattern)
          and (said.answer == reply.answer or is_copy(said.answer, reply.answer))
      }
    }
  }

  // A copy's ribbon comes from bar 2, if that bar has the strokes for it.
  claim if succeeds and (any reply in duet.replies { is_repeatable(reply, result.pattern) }) {
    every said in result.replies {
      if said.answer.start >= 16 and not said.is_pinned {
        is_credited_to_bar_2(said, result.pattern)
      }
    }
  }

  pattern = duet.pattern.with_first_bar_twice()
  kept = survivors(duet, pattern)
  prove every original in kept.replies {
    if is_in_first_bar(original) {
      any reply in duet.replies {
        is_repeatable(reply, pattern) and reply.answer == original.answer
      }
    }
  } by {
    a_figure_has_its_parts(original, pattern)
  }

  if kept.replies.any(is_in_first_bar) {
    with_copies(kept)
  } else {
    duet.adapted_to(pattern, duet.mood)
  }
}

// Whether bar 1 has a stroke, and repeating it would change something.
pub fn can_repeat(duet: Duet) -> Bool {
  if duet.pattern.strokes[..steps_per_bar].all(stroke => stroke == :rest) { return false }
  if duet.pattern.with_first_bar_twice() != duet.pattern { return true }
  next = repeated(duet) catch _ { panic("the same pattern can't conflict with a pin") }

  // The order of the replies is neither seen nor heard.
  next.replies.size != duet.replies.size or next.replies.any(reply => not duet.replies.has(reply))
}

// A rule that kept the tenant from repeating just what it said in bar 1.
pub type Hitch = figure_lost | pin_stays | too_few_knocks

// `after` is what repeating made of `before`.
pub fn hitches(before: Duet, after: Duet) -> List<Hitch> {
  answers = after.replies.map(reply => reply.answer)
  originals = before.replies.filter(is_in_first_bar).map(reply => reply.answer)
  copies = originals.filter(answer => answers.has(answer)).map(a_bar_later)
  pins = after.pins().filter(pin => not is_in_first_bar(pin)).map(pin => pin.answer)
  Hitch.all.filter(hitch => match hitch {
    :figure_lost => copies.size < originals.size
    :pin_stays => not copies.is_empty() and pins.any(pin => not copies.has(pin))
    :too_few_knocks =>
      copies.any(it => not answers.has(it) and pins.all(pin => pin.is_apart_from(it)))
  })
}

spec fn survives(reply: Reply, pattern: Pattern) -> Bool {
  reply.is_pinned or is_repeatable(reply, pattern)
}

// Whether the reply has come through the edit, though perhaps with another credit.
spec fn is_kept_as(reply: Reply, kept: Reply) -> Bool {
  kept.answer == reply.answer
    and kept.is_pinned == reply.is_pinned
    and (not reply.is_pinned or kept.source.sounds == reply.source.sounds)
}

// The pins, and the replies in bar 1 whose knocks the new pattern still plays.
fn survivors(duet: Duet, pattern: Pattern) -> Duet {
  proved require every step in 0..16 { pattern.strokes[step] == duet.pattern.strokes[step] }
  claim fails == any reply in duet.replies { reply.is_pinned and would_break(pattern, reply) }
  claim if succeeds { result.pattern == pattern and result.mood == duet.mood }
  claim if succeeds { are_survivors(result.replies, duet.replies, pattern) }

  var next = Duet.unanswered(pattern, duet.mood)
  for done, reply in duet.replies {
    invariant count_knocks(next.replies) <= count_knocks(duet.replies[..done])
    invariant are_survivors(next.replies, duet.replies[..done], pattern)

    if reply.is_pinned { next.carry_over(reply) } else { keep_if_repeatable(edit next, reply) }
  }

  next
}

// Whether what's left is each of the replies that survives, and nothing else.
spec fn are_survivors(left: [Reply], replies: [Reply], pattern: Pattern) -> Bool {
  (every reply in replies {
    if survives(reply, pattern) {
      any kept in left { is_kept_as(reply, kept) }
    }
  })
    and (every kept in left {
      any reply in replies { survives(reply, pattern) and is_kept_as(reply, kept) }
    })
}

fn keep_if_repeatable(edit duet: Duet, reply: Reply) {
  proved require not is_in_first_bar(reply) or reply.answer.avoids_accents_of(duet.pattern)
  proved require count_knocks(duet.replies) + reply.knock_count() <= duet.mood.talkativeness
  proved require every other in duet.replies { other.answer.is_apart_from(reply.answer) }
  proved require not reply.is_pinned
  claim duet.pattern == old duet.pattern and duet.mood == old duet.mood
  claim if is_repeatable(reply, duet.pattern) {
    duet.replies.last() is some(kept)
      and duet.replies == old duet.replies + [kept]
      and is_kept_as(reply, kept)
  } else {
    duet.replies == old duet.replies
  }

  if not is_in_first_bar(reply) { return }

  // The part of a figure that was borrowed can outlast the whole of it.
  source =
    find_again(reply.source, duet.pattern) else find_again(reply.answer, duet.pattern) else return
  proof a_figure_has_its_parts(Reply { ..reply, source }, duet.pattern)
  _ = duet.admit(Reply { ..reply, source })
}

proof fn a_figure_has_its_parts(reply: Reply, pattern: Pattern) {
  require reply.source.is_played_in(pattern)
  claim has_figure(pattern, reply.answer.sounds)

  start = reply.borrowed_start()
  prove 0 <= start <= 32 - reply.answer.sounds.size
}

spec fn has_bars_alike(pattern: Pattern) -> Bool {
  every step in 0..16 { pattern.strokes[step + 16] == pattern.strokes[step] }
}

// Whether a reply was kept, or else is an unpinned copy of one that was kept in bar 1.
spec fn is_kept_or_copied(said: Reply, kept: Duet) -> Bool {
  kept.replies.has(said)
    or (not said.is_pinned
      and is_credited_to_bar_2(said, kept.pattern)
      and any original in kept.replies {
        is_in_first_bar(original) and is_copy(said.answer, original.answer)
      })
}

spec fn is_credited_to_bar_2(reply: Reply, pattern: Pattern) -> Bool {
  reply.source.start >= 16 or not is_in_bar_2(reply.answer.sounds, pattern)
}

// Whether bar 2 has these sounds and rests in a row.
spec fn is_in_bar_2(sounds: [Sound], pattern: Pattern) -> Bool {
  any start in 16..=32 - sounds.size {
    every i, sound in sounds { pattern.strokes[start + i].sound == sound }
  }
}

// Says each reply in bar 1 again, from first to last.
fn with_copies(kept: Duet) -> Duet {
  proved require has_bars_alike(kept.pattern)
  proved require every reply in kept.replies { reply.is_pinned or is_in_first_bar(reply) }
  claim result.pattern == kept.pattern and result.mood == kept.mood
  claim every reply in kept.replies { result.replies.has(reply) }
  claim every said in result.replies { is_kept_or_copied(said, kept) }
  claim every reply in kept.replies {
    if is_in_first_bar(reply) { is_repeated_if_it_can_be(reply, result) }
  }

  var next = kept
  originals = kept.replies.filter(is_in_first_bar).sorted_by(reply => reply.answer.start)
  for done, original in originals {
    invariant next.pattern == kept.pattern and next.mood == kept.mood
    invariant every reply in kept.replies { next.replies.has(reply) }
    invariant every said in next.replies { is_kept_or_copied(said, kept) }
    invariant every it in originals[..done] { is_repeated_if_it_can_be(it, next) }

    prove kept.replies.has(original) and is_in_first_bar(original)
    prove every other in kept.replies {
      other == original or other.answer.is_apart_from(original.answer)
    }

    add_copy(edit next, original)
  }

  next
}

// The copy is turned down if a pin has its place, or the talkativeness has no room for it.
fn add_copy(edit duet: Duet, original: Reply) {
  proved require has_bars_alike(duet.pattern)
  proved require duet.replies.has(original) and is_in_first_bar(original)
  proved require every other in duet.replies {
    other.is_pinned
      or is_copy(other.answer, original.answer)
      or other.answer.end() <= original.answer.start + 16
      or original.answer.end() + 16 <= other.answer.start
  }

  claim duet.pattern == old duet.pattern and duet.mood == old duet.mood
  claim is_repeated_if_it_can_be(original, duet)
  claim duet.replies == old duet.replies
    or (duet.replies.last() is some(again)
      and duet.replies == old duet.replies + [again]
      and is_copy(again.answer, original.answer)
      and not again.is_pinned
      and is_credited_to_bar_2(again, duet.pattern))

  again = copy_of(original, duet.pattern)
  prove again.answer.avoids_accents_of(duet.pattern)
  _ = duet.admit(again)
}

// Strokes that are played only across the bar line have no place in bar 2, so their credit stays.
fn copy_of(original: Reply, pattern: Pattern) -> Reply {
  proved require is_in_first_bar(original) and original.source.is_played_in(pattern)
  claim is_copy(result.answer, original.answer) and not result.is_pinned
  claim result.source.is_played_in(pattern) and is_credited_to_bar_2(result, pattern)

  source = find_in_second_bar(original.source, pattern)
    else find_in_second_bar(original.answer, pattern)
    else original.source
  Reply { source, answer: a_bar_later(original.answer) }
}

// Looks for a figure on its own steps of bar 2, and then anywhere else in that bar.
fn find_in_second_bar(figure: Phrase, pattern: Pattern) -> Phrase? {
  claim if result is some(found) {
    found.start >= 16 and found.sounds == figure.sounds and found.is_played_in(pattern)
  }

  claim if result is none { not is_in_bar_2(figure.sounds, pattern) }

  if Phrase.at(steps_per_bar + figure.start % steps_per_bar, figure.sounds) is some(twin) {
    if twin.is_played_in(pattern) { return twin }
  }

  for start in steps_per_bar..step_count {
    moved = Phrase.at(start, figure.sounds) else continue
    if moved.is_played_in(pattern) { return moved }
  }

  none
}

fn a_bar_later(phrase: Phrase) -> Phrase {
  Phrase { ..phrase, start: phrase.start + steps_per_bar }
}

fn is_in_first_bar(reply: Reply) -> Bool { reply.answer.end() <= steps_per_bar }
