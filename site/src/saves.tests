test "saves come back the same from how they're stored" (changes: List<(Text, u8)>) {
  var saves = Saves.from(Stored {}), made = List<Save>()
  for (code, pick) in changes {
    made.push(saves.save(code, copy made.get(pick % 8)))
    read = Saves.from(saves.stored())
    expect read == saves and read.earlier.keys() == saves.earlier.keys()
  }
}
