import ./helpers { pattern_of, written }

fn figures_in(notation: Str) -> List<Text> {
  find_figures(pattern_of(notation)).map(figure => figure.places.map(written).join(" "))
}

expect figures_in("") == []
expect figures_in("--s") == ["s@2"]

test "a figure that recurs is found wherever it falls, whatever its accents" {
  expect figures_in("B-ss ---- -b-s s--- ---- B-sS") == ["b-ss@0 b-ss@9 b-ss@20"]
}

test "plain quarter notes are heard in pairs" {
  expect figures_in("B--- S--- B--- S--- B--- S--- B--- S---")
    == ["b---s@0 b---s@8 b---s@16 b---s@24"]
}

test "strokes that don't recur make figures of their own, in the order they're played" {
  expect figures_in("ssb- ---- b-s- ---- b-s- ---- ---b") == ["ssb@0", "b-s@8 b-s@16", "b@27"]
}

test "a figure ends after four strokes, seven steps or three rests" {
  expect figures_in("b-s-s-s") == ["b-s-s-s@0"]
  expect figures_in("bbssb").size == 2
  expect figures_in("b-s-s--s").size == 2
  expect figures_in("b----s") == ["b@0", "s@5"]
}

test "every stroke is in exactly one figure, which the pattern really plays" (pattern: Pattern) {
  places = find_figures(pattern).flat_map(figure => figure.places)
  expect places.all(place => place.is_played_in(pattern))
  for step in 0..step_count {
    if not pattern.is_rest(step) { expect places.count(place => place.covers(step)) == 1 }
  }
}

test "an open space is three rests or more" {
  spaces = find_open_spaces(pattern_of("---b --s- --b- ---- s"))
  expect spaces.map(space => (space.start, space.end)) == [(0, 3), (7, 10), (11, 16), (17, 32)]
  expect find_open_spaces(pattern_of("bs".repeat(16))).is_empty()
}

test "if a group of strokes comes round again, a recurring figure is found" (pattern: Pattern) {
  played = pattern.notation().lower_ascii()
  var recurs = false
  for start in 0..32 {
    for end in start + 2..=min(start + 5, 32) {
      is_group = played[start] != '-' and played[end - 1] != '-'
      if is_group and played[end..].contains(played[start..end]) { recurs = true }
    }
  }

  expect find_figures(pattern).any(it => it.sounds.size > 1 and it.places.size > 1) == recurs
}
