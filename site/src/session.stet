// The duet that's being worked on, and the changes that the player can make to it.
import widgets/toasts
import ./music/duet { Duet }
import ./music/figures { find_open_spaces }
import ./music/grooves { Groove }
import ./music/hits { knocks_of }
import ./music/labels { Labels }
import ./music/mood { Mood, Syncopation, Talkativeness }
import ./music/pattern { Pattern, Sound, Step, Stroke, stroke_of }
import ./music/tempo { Tempo }

// With this whim, the first thing that a visitor hears is a clear call and response.
pub var current = Duet(Groove.anyone_home.pattern(), Mood { whim: 8 })
pub var tempo: Tempo = 88

pub live knocks = knocks_of(@current)
pub live labels = Labels.of(@current)
pub live open_spaces = find_open_spaces(@current.pattern)

// Writes the sound on a step, or rubs it out if it's already there.
pub fn toggle_sound(step: Step, sound: Sound) {
  stroke = @current.pattern.strokes[step]
  write(step, if stroke.sound == sound { :rest } else { stroke_of(sound, stroke.is_accented) })
}

pub fn toggle_accent(step: Step) {
  stroke = @current.pattern.strokes[step]
  write(step, stroke_of(stroke.sound, not stroke.is_accented))
}

pub fn set_talkativeness(talkativeness: Talkativeness) {
  adapt(@current.pattern, Mood { ..@current.mood, talkativeness })
}

pub fn set_syncopation(syncopation: Syncopation) {
  adapt(@current.pattern, Mood { ..@current.mood, syncopation })
}

pub fn ask_again() {
  if @current.second_thought() is some(next) {
    @current = next
  } else {
    toasts.show("The tenant can't think of another answer. Try a dial, or change your pattern.")
  }
}

pub fn set_tempo(beats_a_minute: Tempo) { @tempo = beats_a_minute }

fn write(step: Step, stroke: Stroke) {
  adapt(@current.pattern.with_stroke(step, stroke), @current.mood)
}

fn adapt(pattern: Pattern, mood: Mood) { @current = @current.adapted_to(pattern, mood) }
