// What the browser keeps: the latest duet and the earlier ones that it displaced. It's one value,
// so a duet can't be lost halfway between the two.
//
// "Earlier" always means a displaced duet, and never an old way of saving. There are two of those,
// and both still open. archive_json.stet reads *saves without ids* along with today's, and
// inheriting.stet takes in *the two slots*, which are the oldest.
import json { Json }

part archive_json, inheriting

// A duet as it was last saved, which is its Piece's code. Two duets may have the same code, so each
// has an id, which it keeps as it's changed.
pub data SavedCode { id: Int, code: Text }

pub type Archive {
  pub readonly latest: SavedCode?,
  // Each one's code by its id, oldest first. A code that can't be read is kept too, for a version
  // of the page that can.
  pub readonly earlier: Map<Int, Text>,
  // The codes that have been taken in from the two slots.
  inherited: Set<Text>,
  next_id: Int,
}
  // No id is given out twice.
  claim every id, _ in @earlier { id < @next_id }
  claim if @latest is some(latest) { latest.id < @next_id }
  // Undo can make an earlier duet the latest, and it's then listed until it's changed.
  claim if @latest is some(latest) and @earlier.get(latest.id) is some(code) { code == latest.code }

fn Archive.has(self, save: SavedCode) -> Bool {
  @latest == save or @earlier.get(save.id) == save.code
}

// Makes this code the latest. It replaces `from`, which is how the same duet was last saved. If
// that has gone, or there's none, it's a new duet. The one that it displaces becomes an earlier
// one.
pub fn Archive.save(edit self, code: Text, from: SavedCode?) -> SavedCode {
  claim @latest == result and result.code == code and @inherited == old @inherited
  claim every other: SavedCode {
    @has(other) == (other == result or ((old self).has(other) and other != from))
  }

  // Whatever its code, a duet isn't taken for another one, even one that has been deleted.
  claim if from is some(before) and (old self).has(before) {
    result.id == before.id
  } else {
    old @next_id <= result.id < @next_id
  }

  claim @next_id >= old @next_id

  replaced = if from is some(before) and @has(before) { some(before) } else { none }
  saved = SavedCode { id: replaced?.id else @new_id(), code }
  if @latest is some(latest) and latest != replaced { @earlier[latest.id] = latest.code }
  if saved != replaced { @earlier.retain((id, _) => id != saved.id) }
  @latest = saved
  saved
}

pub fn Archive.delete_earlier(edit self, entry: SavedCode) {
  claim @latest == old @latest and @inherited == old @inherited and @next_id == old @next_id
  claim @earlier.entry_list()
    == (old @earlier).filter((id, code) => SavedCode { id, code } != entry).entry_list()

  @earlier.retain((id, code) => SavedCode { id, code } != entry)
}

fn Archive.new_id(edit self) -> Int {
  @next_id += 1
  @next_id - 1
}
