// What the browser keeps: the latest duet and the earlier ones that it displaced. It's one value,
// so a duet can't be lost halfway between the two.
import json { Json }

// A duet as it was last saved. Two duets may have the same code, so each has an id, which it keeps
// as it's changed.
pub data Save { id: Int, code: Text }

pub type Saves {
  pub readonly latest: Save?,
  // Each one's code by its id, oldest first. A code that can't be read is kept too, for a version
  // of the page that can.
  pub readonly earlier: Map<Int, Text>,
  // The codes that have been taken in from the older page's slots.
  inherited: Set<Text>,
  next_id: Int,
}
  // No id is given out twice.
  claim every id, _ in @earlier { id < @next_id }
  claim if @latest is some(latest) { latest.id < @next_id }
  // Undo can make an earlier duet the latest, and it's then listed until it's changed.
  claim if @latest is some(latest) and @earlier.get(latest.id) is some(code) { code == latest.code }

fn Saves.has(self, save: Save) -> Bool { @latest == save or @earlier.get(save.id) == save.code }

// Makes this code the latest. It replaces `from`, which is how the same duet was last saved. If
// that has gone, or there's none, it's a new duet. The one that it displaces becomes an earlier
// one.
pub fn Saves.save(edit self, code: Text, from: Save?) -> Save {
  claim @latest == result and result.code == code and @inherited == old @inherited
  claim every other: Save {
    @has(other) == (other == result or ((old self).has(other) and other != from))
  }

  // Whatever its code, a duet isn't taken for another one, even one that has been deleted.
  claim if from is some(before) and (old self).has(before) {
    result.id == before.id
  } else {
    old @next_id <= result.id < @next_id
  }

  claim @next_id >= old @next_id

  replaced = if from is some(before) and @has(before) { some(before) } else { none }
  saved = Save { id: replaced?.id else @new_id(), code }
  if @latest is some(latest) and latest != replaced { @earlier[latest.id] = latest.code }
  if saved != replaced { @earlier.retain((id, _) => id != saved.id) }
  @latest = saved
  saved
}

pub fn Saves.delete_earlier(edit self, entry: Save) {
  claim @latest == old @latest and @inherited == old @inherited and @next_id == old @next_id
  claim @earlier.entry_list()
    == (old @earlier).filter((id, code) => Save { id, code } != entry).entry_list()

  @earlier.retain((id, code) => Save { id, code } != entry)
}

spec fn Saves.has_code(self, code: Text) -> Bool {
  @latest?.code == code or any _, kept in @earlier { kept == code }
}

// Takes in what the older page saved. Each code is taken just once, so it doesn't come back after
// it's been changed or deleted, and a tab that's still running that page can't displace the latest.
pub fn Saves.inherit(edit self, latest: Text?, earlier: [Text]) {
  claim every code: Text {
    is_offered = latest == code or earlier.has(code)
    @has_code(code)
        == ((old self).has_code(code) or (is_offered and not (old @inherited).has(code)))
      and @inherited.has(code) == (is_offered or (old @inherited).has(code))
  }

  claim every id, code in old @earlier { @earlier.get(id) == code }
  claim if old @latest is not none { @latest == old @latest }

  is_latest_new = latest is some(code) and not @inherited.has(code)
  for done, code in earlier {
    invariant every other: Text {
      is_offered = earlier[..done].has(other)
      @has_code(other)
          == ((old self).has_code(other) or (is_offered and not (old @inherited).has(other)))
        and @inherited.has(other) == (is_offered or (old @inherited).has(other))
    }

    @inherit_earlier(code)
  }

  code = latest else return
  if is_latest_new and @latest is none {
    @latest = Save { id: @new_id(), code }
    @inherited.add(code)
  } else {
    @inherit_earlier(code)
  }
}

fn Saves.inherit_earlier(edit self, code: Text) {
  if @inherited.has(code) { return }
  id = @new_id()
  @earlier[id] = code
  @inherited.add(code)
}

fn Saves.new_id(edit self) -> Int {
  @next_id += 1
  @next_id - 1
}

// The saves as they're written. The ids are apart from the codes, so that a tab that's running a
// page from before there were ids can still read them all. It drops the ids when it saves.
pub data Stored {
  latest: Text? = none,
  earlier: List<Text> = [],
  inherited: Set<Text> = Set(),
  latest_id: Int? = none,
  earlier_ids: List<Int> = [],
  next_id: Int = 0,
}

Stored is Json

pub fn Saves.stored(self) -> Stored {
  Stored {
    latest: @latest?.code,
    earlier: @earlier.values(),
    inherited: @inherited,
    latest_id: @latest?.id,
    earlier_ids: @earlier.keys(),
    next_id: @next_id,
  }
}

// A code that has no id of its own is given one.
pub fn Saves.from(stored: Stored) -> Saves {
  claim result.latest?.code == stored.latest and result.earlier.values() == stored.earlier
  claim result.inherited == stored.inherited

  var saves = Saves {
    latest: none,
    earlier: Map(),
    inherited: stored.inherited,
    next_id: stored.next_id,
  }

  for i, code in stored.earlier {
    id = match stored.earlier_ids.get(i) {
      some(own) if own < saves.next_id and not saves.earlier.has(own) => own
      else => saves.new_id()
    }

    saves.earlier[id] = code
  }

  if stored.latest is some(code) {
    id = match stored.latest_id {
      some(own) if own < saves.next_id and (saves.earlier.get(own) else code) == code => own
      else => saves.new_id()
    }

    saves.latest = Save { id, code }
  }

  saves
}
