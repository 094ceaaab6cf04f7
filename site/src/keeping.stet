// Keeps a piece in the browser's storage, or in a link.
import browser
import json { Json }
import router
import storage
import ./music/links
import ./music/piece { Piece }
import ./messages
import ./saves { Save, Saves, Stored }

pub data Kept { key save: Save, piece: Piece }

// This is the one area that outlasts a killed browser.
live slot = storage.slot("saves", Stored {}, area: :unsent)

// The page used to save in these two. They're only read now, and the first save takes a copy.
data Shelf { codes: List<Text> = [] }
Shelf is Json

live older_piece = storage.slot<Text>("piece", "")
live older_shelf = storage.slot("shelf", Shelf {})

// Nothing is written as the page opens, since what a kill has taken may not have come back yet.
live saves = with_older(@slot.value, @older_piece.found, @older_shelf.value.codes)
live earlier_saves = @saves.earlier.map((id, code) => Save { id, code })

pub live saved = read(try @saves.latest)
pub live earlier = @earlier_saves.filter_map(read)
pub live has_link = not router.fragment().is_empty()
pub live linked = links.open(router.fragment())

fn with_older(stored: Stored, latest: Text?, codes: [Text]) -> Saves {
  var all = Saves.from(stored)
  all.inherit(latest, codes)
  all
}

fn read(save: Save) -> Kept? { Kept { save, piece: try Piece.parse(save.code) } }

pub fn identical_to(piece: Piece) -> Save? {
  if @saved is some(latest) and latest.piece == piece { return latest.save }
  @earlier.first_where(entry => entry.piece == piece)?.save
}

// `from` is how the same duet was last saved, if it has been. If this fails, the page says so, and
// the slot holds the change until a later save works.
pub fn save(piece: Piece, from: Save?) -> Save {
  (latest, codes) = (copy @older_piece.found, copy @older_shelf.value.codes)
  (before, after) = @slot.change(it => {
    var all = with_older(it, latest, codes)
    change = (copy all.latest, all.save(piece.code(), from))
    it = all.stored()
    change
  })

  if before is some(displaced) and displaced != from and read(displaced) is not none {
    messages.show("Your earlier duet is kept under Grooves.")
  }

  // A link stops describing the piece once that's changed.
  drop_link()
  after
}

pub fn delete(entry: Kept) {
  (latest, codes) = (copy @older_piece.found, copy @older_shelf.value.codes)
  @slot.change(it => {
    var all = with_older(it, latest, codes)
    all.delete_earlier(entry.save)
    it = all.stored()
  })
}

pub fn link_to(piece: Piece) -> Text { "{window.location.href.cut('#').0}#{links.write(piece)}" }

pub fn go_to_link(piece: Piece) { router.replace("#{links.write(piece)}") }

pub fn drop_link() {
  if @has_link { router.replace("#") }
}
