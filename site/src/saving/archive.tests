test "an archive comes back the same from how it's written" (changes: List<(Text, u8)>) {
  var archive = Archive.read(ArchiveJson {}), made = List<SavedCode>()
  for (code, pick) in changes {
    made.push(archive.save(code, copy made.get(pick % 8)))
    read = Archive.read(archive.written())
    expect read == archive and read.earlier.keys() == archive.earlier.keys()
  }
}
