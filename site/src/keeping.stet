// Keeps a piece in the browser's storage, or in a link.
import browser
import json { Json }
import router
import storage
import widgets/toasts
import ./music/links
import ./music/piece { Piece }

// The pieces that were in the slot until a different piece took it, oldest first.
data Shelf { codes: List<Text> = [] }
Shelf is Json

live slot = storage.slot<Text>("piece", "")
live shelf = storage.slot("shelf", Shelf {})

pub live saved = Piece.parse(@slot.value)
pub live earlier = @shelf.value.codes.filter_map(code => Piece.parse(code))
pub live has_link = not router.fragment().is_empty()
pub live linked = links.open(router.fragment())

// A piece replaces only the version that it was changed from. Anything else in the slot goes on
// the shelf first, even if it can't be read. If that fails, the page says so and saves nothing.
pub fn save(piece: Piece, changed_from: Piece?) {
  code = piece.code()
  @slot.read_again()  // A frozen tab isn't told of what others save.
  if @slot.value != "" and (@saved is none or (@saved != changed_from and @saved != piece)) {
    displaced = copy @slot.value
    @shelf.change(it => if not it.codes.has(displaced) { it.codes.push(displaced) })
    if @shelf.has_failed { return }
    if @saved is not none { toasts.show("Your earlier duet is kept under Grooves.") }
  }

  @slot.change(it => it = copy code)
  if not @slot.has_failed and changed_from is some(replaced) and @earlier.has(replaced) {
    @shelf.change(it => it.codes.retain(kept => Piece.parse(kept) != replaced))
  }

  // A link stops describing the piece once that's changed.
  drop_link()
}

pub fn link_to(piece: Piece) -> Text { "{window.location.href.cut('#').0}#{links.write(piece)}" }

pub fn go_to_link(piece: Piece) { router.replace("#{links.write(piece)}") }

pub fn drop_link() {
  if @has_link { router.replace("#") }
}
