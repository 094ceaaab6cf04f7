// What the browser keeps: the codes of the latest piece and of the earlier ones that it displaced.
// It's one value, so a piece can't be lost halfway between the two.
import json { Json }

pub data Saves {
  latest: Text? = none,
  // Oldest first. A code that can't be read is kept too, for a version of the page that can.
  earlier: List<Text> = [],
  // The codes that have been taken in from the older page's slots.
  inherited: Set<Text> = Set(),
}

Saves is Json

spec fn Saves.has(self, code: Text) -> Bool { @latest == code or @earlier.has(code) }

// A piece replaces only the version that it was changed from. If the latest is anything else, it's
// kept as an earlier one, and returned.
pub fn Saves.save(edit self, code: Text, changed_from: Text?) -> Text? {
  claim @latest == code and @inherited == old @inherited
  claim every other: Text {
    @has(other) == (other == code or ((old self).has(other) and other != changed_from))
  }

  var displaced: Text? = none
  if @latest is some(latest) and latest != code and latest != changed_from {
    displaced = latest
    if not @earlier.has(latest) { @earlier.push(latest) }
  }

  @latest = code
  @earlier.retain(kept => kept != changed_from)
  displaced
}

pub fn Saves.delete_earlier(edit self, code: Text) {
  claim @latest == old @latest and @inherited == old @inherited
  claim @earlier == (old @earlier).filter(kept => kept != code)

  @earlier.retain(kept => kept != code)
}

// Takes in what the older page saved. Each code is taken just once, so it doesn't come back after
// it's been changed or deleted, and a tab that's still running that page can't displace the latest.
pub fn Saves.inherit(edit self, latest: Text?, earlier: [Text]) {
  claim every code: Text {
    is_offered = latest == code or earlier.has(code)
    @has(code) == ((old self).has(code) or (is_offered and not (old @inherited).has(code)))
      and @inherited.has(code) == (is_offered or (old @inherited).has(code))
  }

  claim if old @latest is not none { @latest == old @latest }

  is_latest_new = latest is some(code) and not @inherited.has(code)
  for done, code in earlier {
    invariant every other: Text {
      is_offered = earlier[..done].has(other)
      @has(other) == ((old self).has(other) or (is_offered and not (old @inherited).has(other)))
        and @inherited.has(other) == (is_offered or (old @inherited).has(other))
    }

    @inherit_earlier(code)
  }

  code = latest else return
  if is_latest_new and @latest is none {
    @latest = code
    @inherited.add(code)
  } else {
    @inherit_earlier(code)
  }
}

fn Saves.inherit_earlier(edit self, code: Text) {
  if not @inherited.has(code) and not @earlier.has(code) { @earlier.push(code) }
  @inherited.add(code)
}
