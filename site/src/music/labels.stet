// Gives each figure a letter and a color, so that a reply can be traced to where it came from.
import ./duet { Duet }
import ./figures { Figure, find_figures }
import ./phrase { Phrase }
import ./reply { Reply }

const color_count = 6

// There's a letter for each of 32 strokes and 16 replies, which is more figures than there can be.
const letters = "ABCDEFGHIJKLMNOPQRSTUVWXYZabcdefghijklmnopqrstuv"

pub data Label { letter: Char, color: Int }
pub data Bracket { place: Phrase, label: Label }
pub data Credit { reply: Reply, label: Label }

pub fn Credit.title(self) -> Text { "{@label.letter} {@reply.treatment().name}" }

// Both lists are in the order in which they're played.
pub data Labels { brackets: List<Bracket>, credits: List<Credit> }

pub fn Labels.of(duet: Duet) -> Labels {
  // Each reply is credited once, with the label of a bracket that's on just the steps of its
  // figure.
  claim result.credits.size == duet.replies.size
  claim every reply in duet.replies {
    any credit in result.credits { credit.reply == reply }
  }

  claim every credit in result.credits {
    result.brackets.has(Bracket { place: credit.reply.source, label: credit.label })
  }

  brackets = brackets_of(duet)
  credits = duet.replies.map(reply => Credit { reply, label: label_on(reply.source, brackets) })
  Labels { brackets, credits: credits.sorted_by(credit => credit.reply.answer.start) }
}

fn label_on(place: Phrase, brackets: [Bracket]) -> Label {
  proved require any bracket in brackets { bracket.place == place }

  brackets.first_where(bracket => bracket.place == place)?.label else panic("it has a bracket")
}

fn brackets_of(duet: Duet) -> List<Bracket> {
  claim every reply in duet.replies {
    any bracket in result { bracket.place == reply.source }
  }

  var brackets = List<Bracket>()
  figures = figures_of(duet)
  for index, figure in figures {
    invariant every done in 0..index {
      every place in figures[done].places {
        any bracket in brackets { bracket.place == place }
      }
    }

    label = Label { letter: Char(letters[index]), color: index % color_count }
    for place in figure.places { brackets.push(Bracket { place, label }) }
  }

  brackets.sorted_by(bracket => bracket.place.start)
}

// After an edit, the tenant may group the strokes differently from when a reply was made. That
// reply's figure is still in the pattern, so it's added to the ones that are found.
fn figures_of(duet: Duet) -> List<Figure> {
  claim every reply in duet.replies {
    any figure in result { figure.places.has(reply.source) }
  }

  var figures = find_figures(duet.pattern)
  for reply in duet.replies {
    source = reply.source
    if figures.find_where(figure => figure.sounds == source.sounds) is some(at) {
      if not figures[at].places.has(source) { figures[at].places.push(source) }
    } else {
      figures.push(Figure { sounds: source.sounds, places: [source] })
    }
  }

  figures
}
