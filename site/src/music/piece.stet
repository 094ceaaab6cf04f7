// Writes a duet and its tempo as one line of text, to save or to put in a link. The replies are
// written out too, so a friend hears just what the player heard.
//
// The fields have dots between them: the pattern, the tempo, the talkativeness, the syncopation and
// the whim, and then one for each reply. A reply is five numbers with underscores between them:
// its source's start and end, its answer's start and end, and the step where the borrowed strokes
// begin. A pinned one has a "p" in front.
import ./duet { Duet }
import ./mood { Mood, Syncopation, Talkativeness, Whim }
import ./pattern { Pattern }
import ./phrase { Phrase }
import ./reply { Reply }
import ./tempo { Tempo }

pub data Piece { duet: Duet, tempo: Tempo }

pub fn Piece.code(self) -> Text {
  mood = @duet.mood
  var code =
    "{@duet.pattern.notation()}.{@tempo}.{mood.talkativeness}.{mood.syncopation}.{mood.whim}"
  for reply in @duet.replies { code.add(".{code_of(reply)}") }

  code
}

// Gives none if the text isn't a code, or describes a duet that breaks a rule. A code that's been
// cut between two replies is still a code.
pub fn Piece.parse(code: Str) -> Piece? {
  claim never panics

  fields = code.split('.').list()
  [notation, tempo, talkativeness, syncopation, whim, ..] = fields else return none
  mood = Mood {
    talkativeness: try Talkativeness.of(try talkativeness.to_int()),
    syncopation: try Syncopation.of(try syncopation.to_int()),
    whim: try Whim.of(try whim.to_int()),
  }

  var duet = Duet.unanswered(try Pattern.parse(notation), mood)
  for field in fields[5..] {
    if not duet.admit(try parse_reply(field, duet.pattern)) { return none }
  }

  Piece { duet, tempo: try Tempo.of(try tempo.to_int()) }
}

fn code_of(reply: Reply) -> Text {
  (source, answer) = (reply.source, reply.answer)
  pin = if reply.is_pinned { "p" } else { "" }
  "{pin}{source.start}_{source.end()}_{answer.start}_{answer.end()}_{reply.borrowed_start()}"
}

fn parse_reply(field: Str, pattern: Pattern) -> Reply? {
  var steps = List<Int>()
  for number in (field.strip_prefix("p") else field).split('_') {
    steps.push(try u8.of(try number.to_int()))
  }

  [source_start, source_end, start, end, borrowed_start] = steps else return none
  source = try Phrase.cut_from(pattern, source_start, source_end)
  borrowed = try Phrase.cut_from(pattern, borrowed_start, borrowed_start + end - start)
  Reply.between(source, try Phrase.at(start, borrowed.sounds), is_pinned: field.starts_with("p"))
}
