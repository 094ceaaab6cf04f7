import ./duet { Conflict }
import ./helpers { pattern_of, written }
import ./hitches
import ./mood { Mood }
import ./piece { Piece }

const opening = "B-ss----B--bS---B-ss--------S-s-"

// The replies are written as in a link.
fn duet_of(pattern: Str, replies: Str, talkativeness: Int = 8) -> Duet {
  code = "{pattern_of(pattern).notation()}.88.{talkativeness}.5.0.{replies}"
  Piece.parse(code)?.duet else panic("bad duet")
}

// Each reply in the order that it's played, as in "b-s@4 from b-s@0".
fn said(duet: Duet) -> List<Text> {
  duet.replies.sorted_by(reply => reply.answer.start).map(reply => {
    pin = if reply.is_pinned { ", pinned" } else { "" }
    "{written(reply.answer)} from {written(reply.source)}{pin}"
  })
}

const a_twice: List<Text> = ["b-ss@4 from b-ss@0", "b-ss@20 from b-ss@16"]

test "a reply in bar 1 is said again, in place of one in bar 2 or over the bar line" {
  next = repeated(duet_of(opening, "0_4_4_8_0.{each("8_13_22_27_8", "28_31_15_18_28")}"))
  expect next.pattern == pattern_of("B-ss----B--bS--- B-ss----B--bS---") and said(next) == a_twice
  expect not can_repeat(next)
}

test "a reply may end on the last step of bar 1, and be credited to bar 2" {
  next = repeated(duet_of("B-s- ---- ---- ---- B-s-", "16_19_13_16_16"))
  expect said(next) == ["b-s@13 from b-s@16", "b-s@29 from b-s@16"]
}

test "a copy is credited to the same steps of bar 2, when its figure recurs" {
  next = repeated(duet_of("B-s- B-s-", "4_7_9_12_4"))
  expect said(next) == ["b-s@9 from b-s@4", "b-s@25 from b-s@20"]
}

test "a reply whose figure was only in bar 2 is credited to the part that's left, or goes" {
  expect said(repeated(duet_of("B-s- ---- ---- ---- B-ss", "16_20_4_7_16")))
    == ["b-s@4 from b-s@0", "b-s@20 from b-s@16"]
  expect said(repeated(duet_of(opening, "0_4_4_8_0.28_31_13_16_28"))) == a_twice
}

test "a copy of a figure across the bar line is credited to bar 2 if it can be" {
  expect said(repeated(duet_of("s--- ---- bs-- ---b s", "15_17_4_6_15")))
    == ["bs@4 from bs@15", "bs@20 from bs@24"]
  expect said(repeated(duet_of("s--- ---- ---- --bb s", "14_17_4_6_14")))
    == ["bb@4 from bbs@14", "bb@20 from bb@30"]
  expect said(repeated(duet_of("s--- ---- ---- ---b s", "15_17_4_6_15")))
    == ["bs@4 from bs@15", "bs@20 from bs@15"]
}

test "the copies go in from first to last, leaving out any that the dial has no room for" {
  (talkativeness, copies) = each((5, ""), (7, "29"), (8, "20"), (9, "20"), (10, "20 29"))
  next = repeated(duet_of(opening, "0_4_13_16_0.0_4_4_8_0", talkativeness: talkativeness))
  starts = next.replies.map(reply => reply.answer.start).sorted()
  expect starts[..2] == [4, 13] and starts[2..].map(start => "{start}").join(" ") == copies
  expect next.mood.talkativeness == talkativeness and not can_repeat(next)
}

test "a pin in bar 2 or over the bar line stays, and keeps out just a copy that it overlaps" {
  expect said(repeated(duet_of(opening, "0_4_4_8_0.p8_13_22_27_8", talkativeness: 16)))
    == ["b-ss@4 from b-ss@0", "b--bs@22 from b--bs@8, pinned"]
  expect said(repeated(duet_of(opening, "0_4_4_8_0.p0_4_15_18_0")))
    == ["b-ss@4 from b-ss@0", "b-s@15 from b-ss@0, pinned", "b-ss@20 from b-ss@16"]
}

test "it's refused if it would accent a pinned knock, or take away a pin's figure" {
  expect repeated(duet_of(opening, "p0_4_24_28_0")) fails Conflict.accent_on_knock
  expect repeated(duet_of(opening, "p28_31_13_16_28")) fails Conflict.figure_lost
  expect can_repeat(duet_of(opening, "p0_4_24_28_0"))
}

test "with nothing left to repeat, the tenant answers as it does after any edit" {
  duet = duet_of(opening, each("8_13_22_27_8", "p8_13_22_27_8", "0_4_15_18_0", "28_31_13_16_28"))
  expect repeated(duet) == duet.adapted_to(pattern_of(opening[..16].repeat(2)), duet.mood)
}

test "moving a ribbon counts as a change, and reordering the replies doesn't" {
  alike = "B-s- ---- ---- ---- B-s-"
  expect can_repeat(duet_of(alike, each("0_3_4_7_0.0_3_20_23_0", "0_3_4_7_0", "0_3_20_23_0")))
  expect not can_repeat(duet_of(alike, "{each("", "p")}16_19_20_23_16.0_3_4_7_0"))
  expect not can_repeat(Duet(pattern_of(alike), Mood { talkativeness: 0 }))
}

test "each hitch is named just when its rule got in the way" {
  (replies, talkativeness, expected) = each(
    ("0_4_4_8_0.8_13_22_27_8", 6, ""),
    ("p0_4_4_8_0.28_31_15_18_28", 6, ""),
    ("0_4_4_8_0.p16_20_20_24_16", 6, ""),
    ("p8_13_22_27_8", 6, ""),
    ("28_31_13_16_28", 6, "reply_dropped"),
    ("0_4_4_8_0.p8_13_22_27_8", 6, "pin_stays"),
    ("0_4_4_8_0.p0_4_15_18_0", 8, "pin_stays"),
    ("0_4_4_8_0", 5, "no_room_for_a_copy"),
    ("0_4_4_8_0.28_31_13_16_28.p0_4_29_32_0", 7, "reply_dropped pin_stays no_room_for_a_copy"),
  )

  duet = duet_of(opening, replies, talkativeness: talkativeness)
  expect hitches.between(duet, repeated(duet)).map(hitch => "{hitch.name}").join(" ") == expected
}

// The first step and the sounds of each reply that's left, worked out from the notation.
fn modeled(duet: Duet) -> List<(Int, Text)>? {
  played = duet.pattern.notation()[..16].repeat(2).lower_ascii()
  var part = List<(Int, Text)>(), originals = List<(Int, Text)>()
  for reply in duet.replies {
    (start, sounds) = (reply.answer.start, written(reply.answer).cut('@').0.repeat(1))
    is_original = start + sounds.size <= 16 and played.contains(sounds)
    if is_original { originals.push((start, sounds)) }
    if is_original or reply.is_pinned { part.push((start, sounds)) }
  }

  if originals.is_empty() { return none }
  for (start, sounds) in originals.sorted() {
    knocks = (part.map(it => it.1).join("") + sounds).replace("-", "").size
    is_free = part.all(it => it.0 + it.1.size <= start + 16 or start + 16 + sounds.size <= it.0)
    if is_free and knocks <= duet.mood.talkativeness { part.push((start + 16, sounds)) }
  }

  part.sorted()
}

test "it matches a plain model, can be saved, and is done in one press" (
  pattern: Pattern,
  mood: Mood,
  pins: [Bool; 3],
) {
  var duet = Duet(pattern, mood)
  for i, is_pinned in pins {
    if duet.replies.get(i) is some(reply) { duet.set_pinned(reply.answer.start, is_pinned) }
  }

  twice = pattern_of(pattern.notation()[..16].repeat(2))
  against = duet.pins_against(twice)
  if not against.is_empty() { expect repeated(duet) fails _ }
  for pin in against { duet.set_pinned(pin.answer.start, false) }

  next = repeated(duet)
  piece = Piece { duet: next, tempo: 88 }
  expect next.pattern == twice and Piece.parse(piece.code()) == piece
  expect can_repeat(duet)
    == (not twice.is_silent() and (twice, said(next)) != (pattern, said(duet)))
  if modeled(duet) is some(part) {
    expect next.replies.map(it => written(it.answer)).sorted()
      == part.map(((start, sounds)) => "{sounds}@{start}").sorted()
    expect not can_repeat(next)
    are_alike =
      part.filter(it => it.0 < 16).map(it => (it.0 + 16, it.1)) == part.filter(it => it.0 >= 16)
    expect are_alike == hitches.between(duet, next).all(hitch => hitch == :reply_dropped)
  } else {
    expect next == duet.adapted_to(twice, mood)
  }
}
