test "a piece reads back from its code, with its pins" (
  pattern: Pattern,
  mood: Mood,
  tempo: Tempo,
) {
  var duet = Duet(pattern, mood)
  if duet.replies.last() is some(reply) { duet.set_pinned(reply.answer.start, true) }
  piece = Piece { duet, tempo }
  expect Piece.parse(piece.code()) == piece
}

fn parse_after_pattern(fields: Str) -> Piece? {
  Piece.parse("B-s-------S---------------------.{fields}")
}

expect parse_after_pattern("90.4.5.0.p0_3_4_7_0.0_3_12_15_0")?.duet.pins().size == 1

test "a code that breaks a rule is refused" {
  knocks_on_accent = "90.4.5.0.0_3_8_11_0"
  is_not_borrowed = "90.4.5.0.2_3_4_7_0"
  talks_too_much = "90.1.5.0.0_3_4_7_0"
  overlaps = "90.4.5.0.0_3_4_7_0.0_3_5_8_0"
  expect parse_after_pattern(each(knocks_on_accent, is_not_borrowed, talks_too_much, overlaps))
    is none
}

test "a code's figure has at most four strokes, within seven steps" {
  eight_in_fifteen = "b-s-b-s-b-s-b-s-----------------.88.8.5.0.0_15_16_31_0"
  five_in_five = "bsbsb---------------------------.88.8.5.0.0_5_16_21_0"
  four_in_eight = "b-s-b--s------------------------.88.8.5.0.0_8_16_24_0"
  shortened_from_five = "bsbsb---------------------------.88.8.5.0.p0_5_16_18_0"
  expect Piece.parse(each(eight_in_fifteen, five_in_five, four_in_eight, shortened_from_five))
    is none

  four_in_seven = "b-s-b-s-b-s-b-s-----------------.88.8.5.0.0_7_16_23_0"
  expect Piece.parse(four_in_seven)?.code() == four_in_seven
}

test "a damaged code is refused" {
  fields = each(
    "",
    "90.4.5",
    "0.4.5.0",
    "90.17.5.0",
    "90.4.5.0.",
    "90.4.5.0.0_3_4",
    "90.4.5.0.0_3_31_34_0",
    "90.4.5.0.0_3_7_4_0",
    "90.4.5.0.0_3_0_9223372036854775807_1",
  )
  expect parse_after_pattern(fields) is none
}
