// What the tenant has to say about the pattern, in a note to the player.
import ./duet { Duet }
import ./figures { find_open_spaces }
import ./labels { Labels }

pub fn remark_on(duet: Duet, labels: Labels) -> Text {
  if duet.pattern.is_silent() {
    return "It's very quiet out there. Write me anything, and I'll borrow it."
  }

  if duet.mood.talkativeness == 0 { return "Nobody's home. (Turn the dial, and I might be.)" }
  if duet.replies.is_empty() {
    return "I can't get a knock in edgeways. Could you leave me a gap?"
  }

  "{on_figures(labels)} {on_spaces(find_open_spaces(duet.pattern).size)}"
}

fn on_figures(labels: Labels) -> Text {
  letters = labels.brackets.map(bracket => bracket.label.letter)
  favorite = letters.max_by(letter => letters.count(other => other == letter))
    else panic("a pattern with a stroke has a figure")
  times = letters.count(letter => letter == favorite)
  match times {
    1 => "I heard no figure come round again."
    2 => "I heard figure {favorite} twice through the wall."
    else => "I heard figure {favorite} {in_words(times)} times through the wall."
  }
}

const below_twenty: List<Text> = [
  "zero", "one", "two", "three", "four", "five", "six", "seven", "eight", "nine", "ten", "eleven",
  "twelve", "thirteen", "fourteen", "fifteen", "sixteen", "seventeen", "eighteen", "nineteen",
]

// After a letter, a digit would read as part of the figure's name. A figure can begin on each of
// the 32 steps only once.
fn in_words(count: Int) -> Text {
  if count < 20 { return below_twenty[count] }
  tens = ["twenty", "thirty"][count / 10 - 2]
  if count % 10 == 0 { tens } else { "{tens}-{below_twenty[count % 10]}" }
}

fn on_spaces(count: Int) -> Text {
  match count {
    0 => "You left no open spaces, so I've squeezed in."
    1 => "Thank you for the open space."
    else => "Thank you for the {count} open spaces."
  }
}
