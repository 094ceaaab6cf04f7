// Keeps a piece in the browser's storage, or in a link.
import browser
import router
import storage
import ../messages
import ../music/links
import ../music/piece { Piece }
import ./archive { Archive, ArchiveJson, SavedCode }
import ./two_slots

// A saved code that this page can read, with the piece that it describes.
pub data SavedPiece { key save: SavedCode, piece: Piece }

// This is the one area that outlasts a killed browser.
live slot = storage.slot("saves", ArchiveJson {}, area: :unsent)

// Nothing is written as the page opens, since what a kill has taken may not have come back yet. So
// it's the first change that takes a copy of the two slots.
live everything = assemble(@slot.value, two_slots.codes)

pub live latest = parse(try @everything.latest)
pub live earlier = @everything.earlier.map((id, code) => SavedCode { id, code }).filter_map(parse)
pub live has_link = not router.fragment().is_empty()
pub live linked = links.open(router.fragment())

fn assemble(written: ArchiveJson, inherited: two_slots.Codes) -> Archive {
  var all = Archive.read(written)
  all.inherit(inherited.latest, inherited.earlier)
  all
}

fn parse(save: SavedCode) -> SavedPiece? { SavedPiece { save, piece: try Piece.parse(save.code) } }

pub fn identical_to(piece: Piece) -> SavedCode? {
  if @latest is some(latest) and latest.piece == piece { return latest.save }
  @earlier.first_where(entry => entry.piece == piece)?.save
}

// `from` is how the same duet was last saved, if it has been.
pub fn save(piece: Piece, from: SavedCode?) -> SavedCode {
  (before, after) = change(all => (copy all.latest, all.save(piece.code(), from)))
  if before is some(displaced) and displaced != from and parse(displaced) is not none {
    messages.show("Your earlier duet is kept under Grooves.")
  }

  // A link stops describing the piece once that's changed.
  drop_link()
  after
}

pub fn delete(entry: SavedPiece) { change(all => all.delete_earlier(entry.save)) }

// Changes the newest archive, even one that this tab hasn't heard of, and writes it back. If that
// fails, the page says so, and the slot holds the change until a later one works.
fn change<R: Owned>(make_change: pure fn(edit Archive) -> R) -> R {
  inherited = copy two_slots.codes
  @slot.change(it => {
    var all = assemble(it, inherited)
    outcome = make_change(edit all)
    it = all.written()
    outcome
  })
}

pub fn link_to(piece: Piece) -> Text { "{window.location.href.cut('#').0}#{links.write(piece)}" }

pub fn go_to_link(piece: Piece) { router.replace("#{links.write(piece)}") }

pub fn drop_link() {
  if @has_link { router.replace("#") }
}
