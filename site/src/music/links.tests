import ./duet { Duet }
import ./mood { Mood }
import ./pattern { Pattern }
import ./tempo { Tempo }

test "a link opens its piece when it's whole, and nothing when it's cut" (
  pattern: Pattern,
  mood: Mood,
  tempo: Tempo,
  pins: List<Bool>,
) {
  var duet = Duet(pattern, mood)
  for i, reply in copy duet.replies { duet.set_pinned(reply.answer.start, pins.get(i) == true) }

  piece = Piece { duet, tempo }
  link = write(piece)
  expect open(link) == piece
  for size in 0..link.size { expect open(link[..size]) is none }
}

test "a link in the older form opens as it did, even if it's cut between two replies" {
  older = "B-s-------------b-S-------------.50.4.5.0.p0_3_5_8_0" + each("", ".16_19_23_24_18")
  expect open(older)?.code() == older
}
