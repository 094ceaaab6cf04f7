// What follows the "#" in a link to a piece.
import ./piece { Piece }

pub fn write(piece: Piece) -> Text { piece.code() }

// Gives none if the link is damaged, or describes a duet that breaks a rule.
pub fn open(link: Str) -> Piece? {
  claim never panics

  Piece.parse(link)
}

// A link that's been cut short opens nothing, wherever it's cut.
pub proof fn cut_links_are_refused(piece: Piece, cut: Str) {
  require write(piece).starts_with(cut) and cut.size < write(piece).size
  claim open(cut) is none
}
