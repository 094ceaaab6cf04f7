// A speaker that makes no sound, and a way to read back what it was asked to play.
import ../sound/speaker { Speaker }
import ../sound/synth { Note }

pub data FakeSpeaker { delay: Duration = 0s }

pub FakeSpeaker is Speaker {
  fn wake(self) {}
  fn play(self, _note: Note, _time: Duration) {}
  fn latency(self) -> Duration { @delay }
}

// Each note so far, with its milliseconds after the first one. An accent has a "!".
pub fn heard(skipping: Int = 0) -> List<Text> {
  all_calls = Speaker.play.calls
  calls = all_calls[skipping..]
  calls.map(call => {
    accent = if call.args.note.volume > 0.5 { "!" } else { "" }
    "{call.args.note.voice.name}{accent} {(call.args.time - calls[0].args.time).ms()}"
  })
}
