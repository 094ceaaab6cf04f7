// What repeating.stet's claims mean. None of this runs.
part of repeating

// These are what "Repeat bar 1" promises, when it turns `before` into `after`.

// Bar 1 and the dials don't change, and bar 2 is a copy of bar 1.
spec fn copies_just_the_first_bar(before: Duet, after: Duet) -> Bool {
  after.mood == before.mood and every step in 0..32 {
    after.pattern.strokes[step] == before.pattern.strokes[step % 16]
  }
}

spec fn keeps_every_pin(before: Duet, after: Duet) -> Bool {
  every pin in before.pins() { after.keeps(pin) }
}

spec fn pins_nothing_else(before: Duet, after: Duet) -> Bool {
  every pin in after.pins() { before.keeps(pin) }
}

// The answer that the player liked isn't lost.
spec fn keeps_what_is_repeatable(before: Duet, after: Duet) -> Bool {
  every reply in before.replies {
    if is_repeatable(reply, after.pattern) {
      any kept in after.replies { kept.answer == reply.answer }
    }
  }
}

spec fn repeats_what_it_can(before: Duet, after: Duet) -> Bool {
  every reply in before.replies {
    if is_repeatable(reply, after.pattern) { is_repeated_if_it_can_be(reply, after) }
  }
}

spec fn has_anything_to_repeat(before: Duet, after: Duet) -> Bool {
  any reply in before.replies { is_repeatable(reply, after.pattern) }
}

spec fn adds_nothing_new(before: Duet, after: Duet) -> Bool {
  every said in after.replies {
    said.is_pinned or any reply in before.replies {
      is_repeatable(reply, after.pattern)
        and (said.answer == reply.answer or is_copy(said.answer, reply.answer))
    }
  }
}

spec fn credits_its_copies(after: Duet) -> Bool {
  every said in after.replies {
    if said.answer.start >= 16 and not said.is_pinned {
      is_credited_to_second_bar(said, after.pattern)
    }
  }
}

// These are the words that the promises use.

// Whether a reply is wholly in bar 1, and the pattern still has what it borrowed.
spec fn is_repeatable(reply: Reply, pattern: Pattern) -> Bool {
  reply.answer.start + reply.answer.sounds.size <= 16 and has_figure(pattern, reply.answer.sounds)
}

spec fn is_copy(later: Phrase, original: Phrase) -> Bool {
  later.start == original.start + 16 and later.sounds == original.sounds
}

// It's said again in bar 2, unless a pin has its place or the talkativeness has no room for it.
spec fn is_repeated_if_it_can_be(original: Reply, duet: Duet) -> Bool {
  (start, end) = (original.answer.start + 16, original.answer.end() + 16)
  (any again in duet.replies { is_copy(again.answer, original.answer) })
    or (any pin in duet.replies {
      pin.is_pinned and pin.answer.start < end and start < pin.answer.end()
    })
    or count_knocks(duet.replies) + original.knock_count() > duet.mood.talkativeness
}

// Its ribbon comes from bar 2, if that bar has the strokes for it.
spec fn is_credited_to_second_bar(reply: Reply, pattern: Pattern) -> Bool {
  reply.source.start >= 16 or not second_bar_has(pattern, reply.answer.sounds)
}

// These are for the first half of the work, which finds the survivors.

// Whether what's left is each of the replies that survives, and nothing else.
spec fn are_survivors(left: [Reply], replies: [Reply], pattern: Pattern) -> Bool {
  (every reply in replies {
    if survives(reply, pattern) {
      any kept in left { is_kept_as(reply, kept) }
    }
  })
    and (every kept in left {
      any reply in replies { survives(reply, pattern) and is_kept_as(reply, kept) }
    })
}

spec fn survives(reply: Reply, pattern: Pattern) -> Bool {
  reply.is_pinned or is_repeatable(reply, pattern)
}

// Whether the reply has come through the edit, though perhaps with another credit.
spec fn is_kept_as(reply: Reply, kept: Reply) -> Bool {
  kept.answer == reply.answer
    and kept.is_pinned == reply.is_pinned
    and (not reply.is_pinned or kept.source.sounds == reply.source.sounds)
}

// A survivor that's in bar 1 was a repeatable reply, even if it's pinned.
spec fn was_repeatable(kept: Reply, before: Duet, pattern: Pattern) -> Bool {
  not is_in_first_bar(kept) or any reply in before.replies {
    is_repeatable(reply, pattern) and reply.answer == kept.answer
  }
}

spec fn has_room_to_keep(duet: Duet, reply: Reply) -> Bool {
  (not is_in_first_bar(reply) or reply.answer.avoids_accents_of(duet.pattern))
    and count_knocks(duet.replies) + reply.knock_count() <= duet.mood.talkativeness
    and every other in duet.replies { other.answer.is_apart_from(reply.answer) }
}

spec fn gains_it_if_repeatable(before: Duet, after: Duet, reply: Reply) -> Bool {
  if is_repeatable(reply, after.pattern) {
    after.replies.last() is some(kept)
      and after.replies == before.replies + [kept]
      and is_kept_as(reply, kept)
  } else {
    after.replies == before.replies
  }
}

proof fn a_figure_has_its_parts(reply: Reply, pattern: Pattern) {
  require reply.source.is_played_in(pattern)
  claim has_figure(pattern, reply.answer.sounds)

  start = reply.borrowed_start()
  prove 0 <= start <= 32 - reply.answer.sounds.size
}

// These are for the second half, which adds the copies.

spec fn has_bars_alike(pattern: Pattern) -> Bool {
  every step in 0..16 { pattern.strokes[step + 16] == pattern.strokes[step] }
}

// Whether a reply was kept, or else is an unpinned copy of one that was kept in bar 1.
spec fn is_kept_or_copied(said: Reply, kept: Duet) -> Bool {
  kept.replies.has(said)
    or (not said.is_pinned
      and is_credited_to_second_bar(said, kept.pattern)
      and any original in kept.replies {
        is_in_first_bar(original) and is_copy(said.answer, original.answer)
      })
}

// Whether the steps for a reply's copy hold only pins, or that copy already.
spec fn has_only_pins_in_the_way(duet: Duet, original: Reply) -> Bool {
  every other in duet.replies {
    other.is_pinned
      or is_copy(other.answer, original.answer)
      or other.answer.end() <= original.answer.start + 16
      or original.answer.end() + 16 <= other.answer.start
  }
}

spec fn gains_at_most_a_copy(before: Duet, after: Duet, original: Reply) -> Bool {
  after.replies == before.replies
    or (after.replies.last() is some(again)
      and after.replies == before.replies + [again]
      and is_copy(again.answer, original.answer)
      and not again.is_pinned
      and is_credited_to_second_bar(again, after.pattern))
}
