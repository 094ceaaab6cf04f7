// Turns a duet into single hits, which are what the page draws, counts and plays.
import ./duet { Duet }
import ./pattern { Pattern, Sound, Step, step_count, steps_per_beat }
import ./phrase { Phrase }
import ./reply { Reply, count_knocks }

pub type Drummer = player | tenant

pub data Hit { drummer: Drummer, step: Step, sound: Sound, is_accented: Bool }

pub fn Hit.is_between_beats(self) -> Bool { @step % steps_per_beat != 0 }

// How the hit is spoken. A rhythm that can be said is easier to play.
pub fn Hit.word(self) -> Str { word_for(@drummer, @sound) }

table word_for(drummer: Drummer, sound: Sound) -> Str {
  :player | :bass => "boom"
  :player | _     => "tak"
  :tenant | :bass => "knock"
  :tenant | _     => "tik"
}

spec fn has_no_step_twice(hits: [Hit]) -> Bool {
  every later in 0..hits.size {
    every earlier in 0..later { hits[earlier].step != hits[later].step }
  }
}

spec fn stroke_on(step: Step, pattern: Pattern) -> Hit {
  stroke = pattern.strokes[step]
  Hit { drummer: :player, step, sound: stroke.sound, is_accented: stroke.is_accented }
}

// The tenant accents the first knock of each reply.
spec fn knock_on(step: Step, answer: Phrase) -> Hit {
  Hit { drummer: :tenant, step, sound: answer.sound_at(step), is_accented: step == answer.start }
}

// Whether every knock of the answer is among the hits, on its step and with its sound and accent.
spec fn is_heard_in(answer: Phrase, hits: [Hit]) -> Bool {
  every step in 0..step_count {
    if answer.sound_at(step) != :rest { hits.has(knock_on(step, answer)) }
  }
}

pub fn strokes_of(pattern: Pattern) -> List<Hit> {
  claim every step in 0..step_count {
    if pattern.strokes[step] != :rest { result.has(stroke_on(step, pattern)) }
  }

  claim every hit in result { hit.sound != :rest and hit == stroke_on(hit.step, pattern) }
  claim has_no_step_twice(result)

  var strokes = List<Hit>()
  for step in 0..step_count {
    if pattern.is_rest(step) { continue }
    sound = pattern.sound_at(step)
    strokes.push(Hit { drummer: :player, step, sound, is_accented: pattern.is_accented(step) })
  }

  strokes
}

pub fn strokes_in(figure: Phrase, pattern: Pattern) -> List<Hit> {
  strokes_of(pattern).filter(stroke => figure.covers(stroke.step))
}

pub fn knocks_in(reply: Reply) -> List<Hit> {
  claim result.size == reply.knock_count()
  claim is_heard_in(reply.answer, result)
  claim has_no_step_twice(result)
  claim every knock in result {
    knock.sound != :rest and knock == knock_on(knock.step, reply.answer)
  }

  var knocks = List<Hit>()
  for i, sound in reply.answer.sounds {
    if sound == :rest { continue }
    knocks.push(Hit { drummer: :tenant, step: reply.answer.start + i, sound, is_accented: i == 0 })
  }

  knocks
}

// The Duet's rules are about replies. These claims carry them to the knocks that are heard.
pub fn knocks_of(duet: Duet) -> List<Hit> {
  claim result.size <= duet.mood.talkativeness
  claim every knock in result {
    duet.pattern.strokes[knock.step] is not :hard_bass | :hard_slap
  }

  // Each knock of each reply is there just once, and nothing else is.
  claim every reply in duet.replies { is_heard_in(reply.answer, result) }
  claim has_no_step_twice(result)
  claim every knock in result {
    any reply in duet.replies {
      knock.sound != :rest and knock == knock_on(knock.step, reply.answer)
    }
  }

  claim result.size == count_knocks(duet.replies)

  var knocks = List<Hit>()
  for done, reply in duet.replies {
    invariant knocks.size == count_knocks(duet.replies[..done])

    knocks.append(knocks_in(reply))
  }

  knocks
}

// Adapting and asking again each claim to keep the pins. This is what that means to a listener.
pub proof fn kept_pins_are_heard(duet: Duet, pin: Reply) {
  claim if duet.keeps(pin) {
    every i, sound in pin.answer.sounds {
      if sound != :rest {
        any knock in knocks_of(duet) { knock.step == pin.answer.start + i and knock.sound == sound }
      }
    }
  }
}
