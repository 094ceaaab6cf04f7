// The player's pattern together with the tenant's replies. The page's rules are claims here, and no
// other file can make or change a Duet.
import ./composer
import ./mood { Mood, whim_count }
import ./pattern { Pattern, Sound, Step, step_count }
import ./reply { Reply, count_knocks }
import ./searching { find_again, has_figure }

const whims_to_try = 16

pub type Duet {
  pub readonly pattern: Pattern,
  pub readonly mood: Mood,
  pub readonly replies: List<Reply>,
}
  // The tenant never knocks on an accented step.
  claim every reply in @replies { reply.answer.avoids_accents_of(@pattern) }
  // Each answer is borrowed from its source, which is in the pattern as it stands now.
  claim every reply in @replies { reply.source.is_played_in(@pattern) }
  // The knocks never exceed the talkativeness.
  claim count_knocks(@replies) <= @mood.talkativeness
  // The tenant says one thing at a time.
  claim every later in 0..@replies.size {
    every earlier in 0..later {
      @replies[earlier].answer.is_apart_from(@replies[later].answer)
    }
  }

// This says what borrowing means to a listener, without the helpers that the checks use. Step for
// step, an answer repeats a stretch of the pattern at one end of its figure.
pub proof fn answers_repeat_the_pattern(duet: Duet) {
  claim every reply in duet.replies {
    from = reply.borrowed_start()
    to = from + reply.answer.sounds.size
    reply.source.start <= from
      and to <= reply.source.end()
      and (from == reply.source.start or to == reply.source.end())
      and every i, sound in reply.answer.sounds { duet.pattern.strokes[from + i].sound == sound }
  }
}

// What's borrowed is a figure: one to four of the pattern's strokes, within seven steps. These are
// README.md's numbers, written out so that a change to the code's limits can't move them.
pub proof fn sources_are_figures(duet: Duet) {
  claim every reply in duet.replies {
    played = duet.pattern.strokes[reply.source.start..reply.source.end()]
    played.size <= 7 and 1 <= played.count(stroke => stroke != :rest) <= 4
  }
}

// A change is refused if a pinned reply could stay put only by breaking another rule.
pub type Conflict = accent_on_knock | figure_lost | too_few_knocks

pub fn Duet.new(pattern: Pattern, mood: Mood) -> Duet {
  claim result.pattern == pattern and result.mood == mood and result.pins().is_empty()

  var duet = Duet.unanswered(pattern, mood)
  duet.fill_gaps()
  duet
}

pub fn Duet.unanswered(pattern: Pattern, mood: Mood) -> Duet { Duet { pattern, mood, replies: [] } }

pub fn Duet.pins(self) -> List<Reply> {
  claim every later in 0..result.size {
    every earlier in 0..later { result[earlier].answer.is_apart_from(result[later].answer) }
  }

  @replies.filter(reply => reply.is_pinned)
}

// Adds the reply if it keeps every rule, and says whether it did.
pub fn Duet.admit(edit self, reply: Reply) -> Bool {
  claim @pattern == old @pattern and @mood == old @mood
  claim @replies == if result { old @replies + [reply] } else { old @replies }

  is_allowed = reply.answer.avoids_accents_of(@pattern)
    and reply.source.is_played_in(@pattern)
    and count_knocks(@replies) + reply.knock_count() <= @mood.talkativeness
    and @replies.all(other => other.answer.is_apart_from(reply.answer))
  if is_allowed { @replies.push(reply) }
  is_allowed
}

// Whether the same knocks are pinned on the same steps, and credited to the same figure.
pub spec fn Duet.keeps(self, pin: Reply) -> Bool {
  any reply in @replies {
    reply.is_pinned and reply.answer == pin.answer and reply.source.sounds == pin.source.sounds
  }
}

spec fn accents_a_knock(pattern: Pattern, reply: Reply) -> Bool {
  any i, sound in reply.answer.sounds {
    sound != :rest and pattern.strokes[reply.answer.start + i] is :hard_bass | :hard_slap
  }
}

pub spec fn would_break(pattern: Pattern, pin: Reply) -> Bool {
  accents_a_knock(pattern, pin) or not has_figure(pattern, pin.source.sounds)
}

// Answers a new pattern or mood. The pinned replies stay put, and the rest are composed again.
pub fn Duet.adapted_to(self, pattern: Pattern, mood: Mood) -> Duet {
  claim if succeeds { result.pattern == pattern and result.mood == mood }
  claim if succeeds {
    every reply in @replies {
      if reply.is_pinned { result.keeps(reply) }
    }
  }

  // Nothing is pinned that the player didn't pin.
  claim if succeeds {
    every reply in result.replies {
      if reply.is_pinned { @keeps(reply) }
    }
  }

  // A pin's bracket moves only if its figure has gone from that place.
  claim if succeeds {
    every reply in @replies {
      if reply.is_pinned and reply.source.is_played_in(pattern) { result.replies.has(reply) }
    }
  }

  claim if succeeds and pattern == @pattern { result.pins() == @pins() }

  // A change is refused just when a pin couldn't stay, and the reason that's given is true.
  spec is_too_shy = count_knocks(@pins()) > mood.talkativeness
  claim fails == (is_too_shy or any pin in @pins() { would_break(pattern, pin) })
  claim if fails Conflict.too_few_knocks { is_too_shy }
  claim if fails Conflict.accent_on_knock {
    any pin in @pins() { accents_a_knock(pattern, pin) }
  }

  claim if fails Conflict.figure_lost {
    any pin in @pins() { not has_figure(pattern, pin.source.sounds) }
  }

  claim if fails {
    any reply in @replies { reply.is_pinned }
  }

  var next = Duet.unanswered(pattern, mood)
  pins = @pins()
  for done, pin in pins {
    invariant next.replies.size == done
    invariant every i in 0..done { is_carried_over(pins[i], next.replies[i], pattern) }
    invariant count_knocks(next.replies) == count_knocks(pins[..done])

    next.carry_over(pin)
  }

  next.fill_gaps()
  next
}

spec fn is_carried_over(pin: Reply, kept: Reply, pattern: Pattern) -> Bool {
  kept.is_pinned
    and kept.answer == pin.answer
    and kept.source.sounds == pin.source.sounds
    and (kept.source == pin.source or not pin.source.is_played_in(pattern))
}

// Adds a pin from before the pattern or mood changed, or says why it can't stay.
pub fn Duet.carry_over(edit self, pin: Reply) {
  proved require pin.is_pinned
  proved require every other in @replies { other.answer.is_apart_from(pin.answer) }
  claim never panics
  claim @pattern == old @pattern and @mood == old @mood
  claim if succeeds {
    @replies.last() is some(kept)
      and @replies == old @replies + [kept]
      and is_carried_over(pin, kept, @pattern)
      and not would_break(@pattern, pin)
  }

  claim if fails Conflict.accent_on_knock { accents_a_knock(@pattern, pin) }
  claim if fails Conflict.figure_lost { not has_figure(@pattern, pin.source.sounds) }
  claim if fails Conflict.too_few_knocks {
    count_knocks(old @replies) + pin.knock_count() > @mood.talkativeness
  }

  if not pin.answer.avoids_accents_of(@pattern) { fail Conflict.accent_on_knock }
  source = find_again(pin.source, @pattern) else fail Conflict.figure_lost
  if not @admit(Reply { ..pin, source }) { fail Conflict.too_few_knocks }
}

// The pinned replies that would have to be let go before the pattern could become this one.
pub fn Duet.pins_against(self, pattern: Pattern) -> List<Reply> {
  claim result == @pins().filter(pin => would_break(pattern, pin))

  @pins().filter(pin => {
    not pin.answer.avoids_accents_of(pattern) or find_again(pin.source, pattern) is none
  })
}

// Gives a different answer with the same dials and pins, or none if the tenant can't think of one.
pub fn Duet.second_thought(self) -> Duet? {
  claim if result is some(next) {
    next.pattern == @pattern and next.mood == Mood { ..@mood, whim: next.mood.whim }
  }

  claim if result is some(next) { next.pins() == @pins() }

  claim if result is some(next) {
    every reply in @replies {
      if reply.is_pinned { next.keeps(reply) }
    }
  }

  for tries in 1..=whims_to_try {
    mood = Mood { ..@mood, whim: (@mood.whim + tries) % whim_count }
    next = @adapted_to(@pattern, mood) catch _ { panic("a whim can't conflict with a pin") }
    if next.part() != @part() { return next }
  }

  // The tenant likes this answer too well for a whim to sway it, so it's given a different opening.
  opening = try composer.something_new(@pattern, @mood, @pins(), @part())
  var next = Duet { ..self, replies: @pins() }
  _ = next.admit(Reply { ..opening, is_pinned: false })
  next.fill_gaps()
  next
}

// What the tenant plays on each step, however it's divided into replies.
fn Duet.part(self) -> List<Sound> {
  List.filled_by(step_count, step => {
    @replies.first_where(reply => reply.answer.covers(step))?.answer.sound_at(step) else Sound.rest
  })
}

// Pins or unpins the reply that begins on this step. No knock changes.
pub fn Duet.set_pinned(edit self, start: Step, is_pinned: Bool) {
  claim @pattern == old @pattern and @mood == old @mood
  claim @replies.size == old @replies.size
  claim every i, before in old @replies {
    @replies[i] == if before.answer.start == start { Reply { ..before, is_pinned } } else { before }
  }

  at = @replies.find_where(reply => reply.answer.start == start) else return
  @replies[at].is_pinned = is_pinned
}

fn Duet.fill_gaps(edit self) {
  claim @pattern == old @pattern and @mood == old @mood
  claim every reply in old @replies { @replies.has(reply) }
  claim @pins() == old @pins()

  for reply in composer.propose(@pattern, @mood, @replies) {
    // Only the player pins a reply, whatever the composer proposes.
    _ = @admit(Reply { ..reply, is_pinned: false })
  }
}
