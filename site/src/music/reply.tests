import ./helpers { phrase_of }

fn treatment_of(start: Int, answer: Str) -> Treatment? {
  Reply.between(phrase_of(9, "b-ss"), phrase_of(start, answer)).map(reply => reply.treatment())
}

expect treatment_of(17, "b-ss") == :quoted
expect treatment_of(1, "b-ss") == :quoted
expect treatment_of(19, "b-ss") == :shifted
expect treatment_of(0, "b-ss") == :shifted
expect treatment_of(17, "b-s") == :shortened
expect treatment_of(17, "ss") == :shortened

test "an answer can't add, swap or move a stroke" {
  expect treatment_of(17, each("b-sss", "s-ss", "bss", "b--s", "bs")) is none
}

expect Reply { source: phrase_of(9, "b-ss"), answer: phrase_of(20, "b-s") }.borrowed_start() == 9
expect Reply { source: phrase_of(9, "b-ss"), answer: phrase_of(20, "ss") }.borrowed_start() == 11
