// What the tenant hears in a pattern: the figures that it's made of, and the spaces that it leaves.
import ./pattern { Pattern, Sound, Step, step_count, steps_per_beat }
import ./phrase { Phrase, most_figure_steps }

// The tenant doesn't hear strokes as one figure if they're further apart than this.
const most_rests_in_a_row = 3

const shortest_open_space = 3

// A run of sounds, and each place where the pattern plays it.
pub data Figure { sounds: List<Sound>, places: List<Phrase> }

// The rests from `start` up to `end`.
pub data OpenSpace { start: Int, end: Int }

// Divides the pattern's strokes among figures, the most memorable first, so that each stroke is in
// exactly one. They're returned in the order in which they're first played.
pub fn find_figures(pattern: Pattern) -> List<Figure> {
  var runs = runs_of_strokes(pattern)
  var figures = List<Figure>()
  while runs.map(run => gather(run.sounds, runs)).max_by(memorability) is some(figure) {
    runs.retain(run => figure.places.all(place => place.is_apart_from(run)))
    figures.push(figure)
  }

  figures.sorted_by(figure => figure.places[0].start)
}

pub fn find_open_spaces(pattern: Pattern) -> List<OpenSpace> {
  claim every space in result {
    0 <= space.start
      and space.start + 3 <= space.end <= step_count
      and every step in space.start..space.end { pattern.strokes[step] == :rest }
  }

  claim every step in 0..step_count - 2 {
    if pattern.is_rest(step) and pattern.is_rest(step + 1) and pattern.is_rest(step + 2) {
      any space in result { space.start <= step and step + 3 <= space.end }
    }
  }

  var spaces = List<OpenSpace>(), start = 0
  for end in 0..=step_count {
    if end < step_count and pattern.is_rest(end) { continue }
    if end - start >= shortest_open_space { spaces.push(OpenSpace { start, end }) }
    start = end + 1
  }

  spaces
}

// Every stretch of the pattern that could be heard as a figure, down to a lone stroke.
fn runs_of_strokes(pattern: Pattern) -> List<Phrase> {
  var runs = List<Phrase>()
  for start in 0..step_count {
    for length in 1..=most_figure_steps {
      run = Phrase.cut_from(pattern, start, start + length) else continue
      if run.is_figure() and longest_rest(run.sounds) <= most_rests_in_a_row { runs.push(run) }
    }
  }

  runs
}

fn longest_rest(sounds: [Sound]) -> Int {
  var longest = 0, current = 0
  for sound in sounds {
    current = if sound == :rest { current + 1 } else { 0 }
    longest = max(longest, current)
  }

  longest
}

// Collects the runs that have these sounds, leaving out any that overlaps an earlier one.
fn gather(sounds: [Sound], runs: [Phrase]) -> Figure {
  var places = List<Phrase>()
  for run in runs {
    if run.sounds == sounds and places.all(place => place.is_apart_from(run)) { places.push(run) }
  }

  Figure { sounds, places }
}

// A group of strokes outranks a lone one, and then one that recurs outranks one that doesn't. After
// that, the ear prefers a figure that's tight, starts on a beat and explains much of the pattern.
fn memorability(figure: Figure) -> (Bool, Bool, Int) {
  strokes = figure.sounds.count(sound => sound != :rest)
  rests = figure.sounds.size - strokes
  times = figure.places.size
  on_beats = figure.places.count(place => place.start % steps_per_beat == 0)
  (strokes > 1, times > 1, times * (5 * strokes - 2 * rests - 5) + on_beats)
}
