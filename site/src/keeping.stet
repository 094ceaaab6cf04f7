// Keeps a piece in the browser's storage, or in a link.
import browser
import json { Json }
import router
import storage
import ./music/links
import ./music/piece { Piece }
import ./messages
import ./saves { Saves }

pub data Earlier { key code: Text, piece: Piece }

// This is the one area that outlasts a killed browser.
live slot = storage.slot("saves", Saves {}, area: :unsent)

// The page used to save in these two. They're only read now, and the first save takes a copy.
data Shelf { codes: List<Text> = [] }
Shelf is Json

live older_piece = storage.slot<Text>("piece", "")
live older_shelf = storage.slot("shelf", Shelf {})

// Nothing is written as the page opens, since what a kill has taken may not have come back yet.
live kept = with_older(@slot.value, @older_piece.found, @older_shelf.value.codes)
live earlier_codes = @kept.earlier

pub live saved = Piece.parse(@kept.latest else "")
pub live earlier = @earlier_codes.filter_map(code => Earlier { code, piece: try Piece.parse(code) })
pub live has_link = not router.fragment().is_empty()
pub live linked = links.open(router.fragment())

fn with_older(take all: Saves, latest: Text?, codes: [Text]) -> Saves {
  all.inherit(latest, codes)
  all
}

// If it fails, the page says so, and the slot holds the change until a later save works.
pub fn save(piece: Piece, changed_from: Piece?) {
  (latest, codes) = (copy @older_piece.found, copy @older_shelf.value.codes)
  displaced = @slot.change(it => {
    it.inherit(latest, codes)
    it.save(piece.code(), changed_from?.code())
  })

  if displaced is some(code) and Piece.parse(code) is not none {
    messages.show("Your earlier duet is kept under Grooves.")
  }

  // A link stops describing the piece once that's changed.
  drop_link()
}

pub fn delete(entry: Earlier) {
  (latest, codes) = (copy @older_piece.found, copy @older_shelf.value.codes)
  @slot.change(it => {
    it.inherit(latest, codes)
    it.delete_earlier(entry.code)
  })
}

pub fn link_to(piece: Piece) -> Text { "{window.location.href.cut('#').0}#{links.write(piece)}" }

pub fn go_to_link(piece: Piece) { router.replace("#{links.write(piece)}") }

pub fn drop_link() {
  if @has_link { router.replace("#") }
}
