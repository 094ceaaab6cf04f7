import ./duet { Duet }
import ./mood { Mood }
import ./pattern { Pattern }
import ./tempo { Tempo }

test "a link opens its piece when it's whole, and nothing when it's cut" (
  pattern: Pattern,
  mood: Mood,
  tempo: Tempo,
  pins: List<Bool>,
) {
  var duet = Duet(pattern, mood)
  for i, reply in copy duet.replies { duet.set_pinned(reply.answer.start, pins.get(i) == true) }

  piece = Piece { duet, tempo }
  link = write(piece)
  expect open(link) == piece
  for size in 0..link.size { expect open(link[..size]) is none }
}
