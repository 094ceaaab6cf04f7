// How an Archive is written in the browser's storage, and read back.
part of archive

// Saves without ids have just the first three fields. A tab that still saves that way reads those,
// and drops the rest, which is why the ids are apart from the codes.
pub data ArchiveJson {
  latest: Text? = none,
  earlier: List<Text> = [],
  inherited: Set<Text> = Set(),
  latest_id: Int? = none,
  earlier_ids: List<Int> = [],
  next_id: Int = 0,
}

ArchiveJson is Json

pub fn Archive.written(self) -> ArchiveJson {
  ArchiveJson {
    latest: @latest?.code,
    earlier: @earlier.values(),
    inherited: @inherited,
    latest_id: @latest?.id,
    earlier_ids: @earlier.keys(),
    next_id: @next_id,
  }
}

// A code that has no id of its own is given one.
pub fn Archive.read(written: ArchiveJson) -> Archive {
  claim result.latest?.code == written.latest and result.earlier.values() == written.earlier
  claim result.inherited == written.inherited

  var archive = Archive {
    latest: none,
    earlier: Map(),
    inherited: written.inherited,
    next_id: written.next_id,
  }

  for i, code in written.earlier {
    id = match written.earlier_ids.get(i) {
      some(own) if own < archive.next_id and not archive.earlier.has(own) => own
      else => archive.new_id()
    }

    archive.earlier[id] = code
  }

  if written.latest is some(code) {
    id = match written.latest_id {
      some(own) if own < archive.next_id and (archive.earlier.get(own) else code) == code => own
      else => archive.new_id()
    }

    archive.latest = SavedCode { id, code }
  }

  archive
}
