// What follows the "#" in a link to a piece. A code that's been cut short may still be a code, so a
// link has an "n", the size of the piece's code and a dot ahead of it.
import ./piece { Piece }

pub fn write(piece: Piece) -> Text { with_size(piece.code()) }

// Gives none if the link is damaged, or describes a duet that breaks a rule.
pub fn open(link: Str) -> Piece? {
  claim never panics

  Piece.parse(try code_in(link))
}

fn with_size(code: Str) -> Text { "n{code.size}.{code}" }

fn code_in(link: Str) -> Str? {
  // An older link is a bare code, and no code begins with "n".
  sized = link.strip_prefix("n") else return link
  (size, some(code)) = sized.cut('.') else return none
  if size.to_int() == code.size { code } else { none }
}

// A link that's been cut short opens nothing, wherever it's cut.
pub proof fn cut_links_are_refused(piece: Piece, cut: Str) {
  require write(piece).starts_with(cut) and cut.size < write(piece).size
  claim open(cut) is none

  if cut.size > 0 { cuts_have_no_code(piece.code(), cut) }
}

proof fn cuts_have_no_code(code: Str, cut: Str) {
  require with_size(code).starts_with(cut) and 0 < cut.size < with_size(code).size
  claim code_in(cut) is none

  // The cut is inside the size, which leaves no dot, or it leaves too little of the code.
  digits = "{code.size}".bytes
  sized = cut.bytes[1..]
  if sized.size > digits.size {
    left = code.bytes[..sized.size - digits.size - 1]
    prove sized == digits + ['.'] + left
  }
}

// A whole link gives back its code.
pub proof fn whole_links_are_read(code: Str) { claim code_in(with_size(code)) == code }
