// Takes the duets from two_slots.stet into an Archive.
part of archive

spec fn Archive.has_code(self, code: Text) -> Bool {
  @latest?.code == code or any _, kept in @earlier { kept == code }
}

// Each code is taken just once, so it doesn't come back after it's been changed or deleted. A tab
// that still saves in the two slots can't displace the latest.
pub fn Archive.inherit(edit self, latest: Text?, earlier: [Text]) {
  claim every code: Text {
    is_offered = latest == code or earlier.has(code)
    @has_code(code)
        == ((old self).has_code(code) or (is_offered and not (old @inherited).has(code)))
      and @inherited.has(code) == (is_offered or (old @inherited).has(code))
  }

  claim every id, code in old @earlier { @earlier.get(id) == code }
  claim if old @latest is not none { @latest == old @latest }

  is_latest_new = latest is some(code) and not @inherited.has(code)
  for done, code in earlier {
    invariant every other: Text {
      is_offered = earlier[..done].has(other)
      @has_code(other)
          == ((old self).has_code(other) or (is_offered and not (old @inherited).has(other)))
        and @inherited.has(other) == (is_offered or (old @inherited).has(other))
    }

    @inherit_earlier(code)
  }

  code = latest else return
  if is_latest_new and @latest is none {
    @latest = SavedCode { id: @new_id(), code }
    @inherited.add(code)
  } else {
    @inherit_earlier(code)
  }
}

fn Archive.inherit_earlier(edit self, code: Text) {
  if @inherited.has(code) { return }
  id = @new_id()
  @earlier[id] = code
  @inherited.add(code)
}
