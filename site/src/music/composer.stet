// The tenant's taste. This only proposes replies, and duet.stet holds them to the rules, so the
// weights here can be tuned by ear without putting a rule at risk.
import random
import ./figures { Figure, OpenSpace, find_figures, find_open_spaces }
import ./mood { Mood, max_syncopation }
import ./pattern { Pattern, Sound, step_count, steps_per_bar, steps_per_beat }
import ./phrase { Phrase }
import ./reply { Reply, count_knocks }

// These add to a reply's appeal.
const per_knock = 10
const whole_figure = 28
const exact_quote = 9
const recurring_figure = 12
const in_open_space = 10
const greatest_whim = 36

// These take from it.
const lone_knock = 45
const per_doubled_stroke = 45
const per_earlier_use = 14
const per_reply_in_bar = 10
const per_touching_reply = 30

type Idea { reply: Reply, appeal: Int }

// Proposes replies to go beside those that the part begins with, which are its pins and any opening
// from `something_new`. It takes the most appealing that still fits, until none does.
pub fn propose(pattern: Pattern, mood: Mood, begun: [Reply]) -> List<Reply> {
  var ideas = ideas_beside(begun.filter(reply => reply.is_pinned), pattern, mood)
  var chosen: List<Reply> = copy begun
  loop {
    ideas.retain(idea => fits(idea.reply, chosen, mood))

    // A longer reply comes first, or lone knocks could use up its room.
    needs_longer = chosen.all(is_lone)
    best = ideas.max_by(idea => {
      (needs_longer and not is_lone(idea.reply), idea.appeal - crowding(idea.reply, chosen))
    }) else break

    chosen.push(best.reply)
  }

  chosen[begun.size..]
}

// The most appealing reply that a part could open with beside the pinned ones, and that has a knock
// that `part` lacks. `part` has the tenant's sound for each step.
pub fn something_new(pattern: Pattern, mood: Mood, pinned: [Reply], part: [Sound]) -> Reply? {
  ideas = ideas_beside(pinned, pattern, mood)
  openings = ideas.filter(idea => {
    answer = idea.reply.answer
    answer.stroke_steps().any(step => answer.sound_at(step) != part[step])
      and leaves_room_for_longer(idea.reply, ideas, pinned, mood)
  })

  openings.max_by(idea => idea.appeal - crowding(idea.reply, pinned))?.reply
}

// Why a part has fewer knocks than the dial allows. One that's `:kept` could have more, but a save,
// a link, unpinning or repeating bar 1 has left it as it was.
pub type Shortfall = nothing_to_borrow | no_gap | too_square | lone_knocks | kept

pub fn shortfall(pattern: Pattern, mood: Mood, part: [Reply]) -> Shortfall? {
  if count_knocks(part) == mood.talkativeness { return none }
  if pattern.is_silent() { return :nothing_to_borrow }

  // Any gap has room for a lone knock, so only the rules of composing can keep the tenant out.
  has_gap = any step in 0..step_count {
    pattern.is_rest(step) and part.all(reply => not reply.answer.covers(step))
  }

  if not has_gap { return :no_gap }
  ideas = ideas_for(pattern, mood)
  if ideas.all(idea => not fits(idea.reply, part, mood)) { return :lone_knocks }
  if propose(pattern, mood, part).is_empty() { :too_square } else { :kept }
}

// Whether a part with this opening can have a reply of two or more knocks, if any part can.
fn leaves_room_for_longer(opening: Reply, ideas: [Idea], pinned: [Reply], mood: Mood) -> Bool {
  if not is_lone(opening) or not pinned.all(is_lone) { return true }
  longer = ideas.filter(idea => not is_lone(idea.reply))
  longer.is_empty() or longer.any(idea => fits(opening, pinned + [idea.reply], mood))
}

// The ideas that fit beside the pins. A square tenant comes in on a beat or an "&", unless that
// would leave it silent.
fn ideas_beside(pinned: [Reply], pattern: Pattern, mood: Mood) -> List<Idea> {
  ideas = ideas_for(pattern, mood).filter(idea => fits(idea.reply, pinned, mood))
  if mood.syncopation >= max_syncopation / 2 { return ideas }
  square = ideas.filter(idea => idea.reply.answer.start % steps_per_beat is 0 | 2)
  if square.is_empty() and pinned.is_empty() { ideas } else { square }
}

fn fits(reply: Reply, chosen: [Reply], mood: Mood) -> Bool {
  count_knocks(chosen) + reply.knock_count() <= mood.talkativeness
    and chosen.all(other => other.answer.is_apart_from(reply.answer))
    and not is_babble(reply, chosen)
}

// Beside a longer reply, a second lone knock in a bar makes the figures hard to hear.
fn is_babble(reply: Reply, chosen: [Reply]) -> Bool {
  is_lone(reply)
    and not chosen.all(is_lone)
    and chosen.any(other => is_lone(other) and bar_of(other) == bar_of(reply))
}

fn is_lone(reply: Reply) -> Bool { reply.knock_count() == 1 }

fn bar_of(reply: Reply) -> Int { reply.answer.start / steps_per_bar }

// Tries each figure, whole and shortened, on every step.
fn ideas_for(pattern: Pattern, mood: Mood) -> List<Idea> {
  spaces = find_open_spaces(pattern)
  var ideas = List<Idea>()
  for figure in find_figures(pattern) {
    for sounds in borrowings(figure.sounds) {
      for start in 0..step_count {
        answer = Phrase.at(start, sounds) else continue
        doubled = doubled_strokes(answer, pattern)
        if not answer.avoids_accents_of(pattern) or 2 * doubled > answer.stroke_count() { continue }

        reply = Reply.between(last_heard(figure, start), answer) else panic("it was borrowed")
        appeal = substance(reply, figure)
          + roominess(answer, spaces)
          + feel(answer, mood)
          + whim(answer, mood)
          - per_doubled_stroke * doubled
        ideas.push(Idea { reply, appeal })
      }
    }
  }

  ideas
}

// A figure, and each of its beginnings and ends.
fn borrowings(sounds: [Sound]) -> List<List<Sound>> {
  var parts: List<List<Sound>> = [sounds]
  for cut in 1..sounds.size {
    parts.push(sounds[..cut])
    parts.push(sounds[cut..])
  }

  parts
}

// The place where the figure was most recently finished, as the two bars go round.
fn last_heard(figure: Figure, step: Int) -> Phrase {
  figure.places.min_by(place => (step - place.end()).floor_mod(step_count))
    else panic("a figure is played somewhere")
}

fn doubled_strokes(answer: Phrase, pattern: Pattern) -> Int {
  answer.stroke_steps().count(step => not pattern.is_rest(step))
}

// How much a reply says, and how easy it is to recognize. Three steps in four would shift a figure,
// so without some help, a plain quote would be rare.
fn substance(reply: Reply, figure: Figure) -> Int {
  var appeal = per_knock * reply.knock_count()
  if is_lone(reply) { appeal -= lone_knock }
  if reply.treatment() != :shortened { appeal += whole_figure }
  if reply.treatment() == :quoted { appeal += exact_quote }
  if figure.places.size > 1 { appeal += recurring_figure }
  appeal
}

fn roominess(answer: Phrase, spaces: [OpenSpace]) -> Int {
  is_inside = spaces.any(space => space.start <= answer.start and answer.end() <= space.end)
  if is_inside { in_open_space } else { 0 }
}

// How well an answer suits the syncopation dial. The tenant accents its first knock, so that one
// counts as much again as the average of them all.
fn feel(answer: Phrase, mood: Mood) -> Int {
  steps = answer.stroke_steps()
  leaning = mood.syncopation - max_syncopation / 2
  leaning * (offbeatness(answer.start) + steps.sum(step => offbeatness(step)) / steps.size)
}

fn offbeatness(step: Int) -> Int {
  match step % steps_per_beat {
    0 => -10
    2 => 0
    else => 8
  }
}

// A nudge that depends only on the answer and the mood's whim. An edit elsewhere in the pattern
// leaves it the same, so the tenant adapts and doesn't start over.
fn whim(answer: Phrase, mood: Mood) -> Int {
  var fingerprint: Int = mood.whim * step_count + answer.start
  for sound in answer.sounds { fingerprint = fingerprint *% Sound.all.size +% Int(sound) }
  var dice = random.new(fingerprint)
  dice.below(greatest_whim)
}

// What a reply loses by repeating or jostling the ones that have been chosen.
fn crowding(reply: Reply, chosen: [Reply]) -> Int {
  answer = reply.answer
  uses = chosen.count(other => other.source.sounds == reply.source.sounds)
  in_bar = chosen.count(other => bar_of(other) == bar_of(reply))
  touching =
    chosen.count(other => other.answer.end() == answer.start or answer.end() == other.answer.start)
  per_earlier_use * uses + per_reply_in_bar * in_bar + per_touching_reply * touching
}
