// Gives each figure a letter and a color, so that a reply can be traced to where it came from.
import ./duet { Duet }
import ./figures { Figure, find_figures }
import ./phrase { Phrase }
import ./reply { Reply }

const color_count = 6

// There's a letter for each of 32 strokes and 16 pins, which is more figures than there can be.
const letters = "ABCDEFGHIJKLMNOPQRSTUVWXYZabcdefghijklmnopqrstuv"

pub data Label { letter: Char, color: Int }
pub data Bracket { place: Phrase, label: Label }
pub data Credit { reply: Reply, label: Label }

pub fn Credit.title(self) -> Text { "{@label.letter} {@reply.treatment().name}" }

// Both lists are in the order in which they're played.
pub data Labels { brackets: List<Bracket>, credits: List<Credit> }

pub fn Labels.of(duet: Duet) -> Labels {
  var labels = Labels { brackets: [], credits: [] }
  for index, figure in figures_of(duet) {
    label = Label { letter: Char(letters[index]), color: index % color_count }
    for place in figure.places { labels.brackets.push(Bracket { place, label }) }
    for reply in duet.replies {
      if reply.source.sounds == figure.sounds { labels.credits.push(Credit { reply, label }) }
    }
  }

  labels.brackets.sort_by(bracket => bracket.place.start)
  labels.credits.sort_by(credit => credit.reply.answer.start)
  labels
}

// After an edit, the tenant may group the strokes differently from when a reply was pinned. That
// reply's figure is still in the pattern, so it's added to the ones that are found.
fn figures_of(duet: Duet) -> List<Figure> {
  var figures = find_figures(duet.pattern)
  for reply in duet.replies {
    source = reply.source
    if figures.find_where(figure => figure.sounds == source.sounds) is some(at) {
      if not figures[at].places.has(source) { figures[at].places.push(source) }
    } else {
      figures.push(Figure { sounds: source.sounds, places: [source] })
    }
  }

  figures
}
