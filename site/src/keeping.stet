// Keeps a piece in the browser's storage, or in a link.
import browser
import router
import storage
import widgets/toasts
import ./music/piece { Piece }

live slot = storage.slot<Text>("piece", "")

pub live saved = Piece.parse(@slot.value)
pub live has_link = not router.fragment().is_empty()
pub live linked = Piece.parse(router.fragment())

// A link stops describing the piece once that's changed, so it's taken out of the address.
pub fn save(piece: Piece) {
  @slot.set(piece.code())
  drop_link()
}

pub fn drop_link() {
  if @has_link { router.replace("#") }
}

pub action copy_link(piece: Piece) {
  skip if running

  if await Clipboard.write("{window.location.href.cut('#').0}#{piece.code()}") {
    toasts.show("Copied a link to this duet.", kind: :success)
  } else {
    router.replace("#{piece.code()}")
    toasts.show("This browser wouldn't copy the link, so it's in the address bar.")
  }
}
