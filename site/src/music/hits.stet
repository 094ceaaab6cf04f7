// Turns a duet into single hits, which are what the page draws, counts and plays.
import ./duet { Duet }
import ./pattern { Pattern, Sound, Step, step_count, steps_per_beat }
import ./phrase { Phrase }
import ./reply { Reply, count_knocks }

pub type Drummer = player | tenant

pub data Hit { drummer: Drummer, step: Step, sound: Sound, is_accented: Bool }

pub fn Hit.is_between_beats(self) -> Bool { @step % steps_per_beat != 0 }

// How the hit is spoken. A rhythm that can be said is easier to play.
pub fn Hit.word(self) -> Str { word_for(@drummer, @sound) }

table word_for(drummer: Drummer, sound: Sound) -> Str {
  :player | :bass => "boom"
  :player | _     => "tak"
  :tenant | :bass => "knock"
  :tenant | _     => "tik"
}

pub fn strokes_of(pattern: Pattern) -> List<Hit> {
  var strokes = List<Hit>()
  for step in 0..step_count {
    if pattern.is_rest(step) { continue }
    sound = pattern.sound_at(step)
    strokes.push(Hit { drummer: :player, step, sound, is_accented: pattern.is_accented(step) })
  }

  strokes
}

pub fn strokes_in(figure: Phrase, pattern: Pattern) -> List<Hit> {
  strokes_of(pattern).filter(stroke => figure.covers(stroke.step))
}

// The tenant accents the first knock of each reply.
pub fn knocks_in(reply: Reply) -> List<Hit> {
  claim result.size == reply.knock_count()
  claim every knock in result {
    knock.sound != :rest and knock.sound == reply.answer.sound_at(knock.step)
  }

  var knocks = List<Hit>()
  for i, sound in reply.answer.sounds {
    if sound == :rest { continue }
    knocks.push(Hit { drummer: :tenant, step: reply.answer.start + i, sound, is_accented: i == 0 })
  }

  knocks
}

// The Duet's rules are about replies. These claims carry them to the knocks that are heard.
pub fn knocks_of(duet: Duet) -> List<Hit> {
  claim result.size <= duet.mood.talkativeness
  claim every knock in result {
    duet.pattern.strokes[knock.step] is not :hard_bass | :hard_slap
  }

  claim every knock in result {
    any reply in duet.replies {
      knock.sound != :rest and reply.answer.sound_at(knock.step) == knock.sound
    }
  }

  claim result.size == count_knocks(duet.replies)

  var knocks = List<Hit>()
  for done, reply in duet.replies {
    invariant knocks.size == count_knocks(duet.replies[..done])

    knocks.append(knocks_in(reply))
  }

  knocks
}
