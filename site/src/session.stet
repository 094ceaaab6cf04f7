// The duet that's being worked on, and the changes that the player can make to it.
import extra/undo
import widgets/toasts
import ./messages
import ./music/duet { Conflict, Duet }
import ./music/figures { find_open_spaces }
import ./music/grooves { Groove }
import ./music/hitches { Hitch }
import ./music/hits { knocks_of }
import ./music/labels { Labels }
import ./music/mood { Mood, Syncopation, Talkativeness }
import ./music/pattern { Pattern, Sound, Step, Stroke, stroke_of }
import ./music/piece { Piece }
import ./music/repeating
import ./music/reply { Reply, count_knocks }
import ./music/tempo { Tempo }
import ./saving/archive { SavedCode }
import ./saving/keeping { SavedPiece }

type Dial = talkativeness | syncopation | tempo

// A change to the pattern, which a pin may refuse.
type Edit = set_pattern(Pattern) | repeat_first_bar

// With this whim, the first thing that a visitor hears is a clear call and response.
fn first_piece() -> Piece {
  Piece { duet: Duet(Groove.anyone_home.pattern(), Mood { whim: 73 }), tempo: 88 }
}

// A state that Undo can come back to. `save` says which of the saved duets it is, if any. `arrival`
// goes up whenever a piece comes from a link or another tab, and an edit leaves it alone.
type Version { piece: Piece, save: SavedCode?, arrival: Int = 0 }

var version = Version {
  piece: keeping.latest?.piece else first_piece(),
  save: keeping.latest?.save,
}

// The pins that have just made the page refuse an edit.
pub var in_the_way: List<Reply> = []

var history = undo.History<Version>.new()

// The dial that made the latest change, if one did.
var turning: Dial? = none

live piece = @version.piece
pub live current = @piece.duet
pub live tempo = @piece.tempo
pub live can_undo = @history.can_undo()
pub live can_redo = @history.can_redo()
pub live can_repeat = repeating.can_repeat(@current)
pub live knocks = knocks_of(@current)
pub live pinned_knock_count = count_knocks(@current.pins())
pub live labels = Labels.of(@current)
pub live open_spaces = find_open_spaces(@current.pattern)

// A link that's identical to a saved duet as it's opened counts as that duet. Any other isn't saved
// until it's changed.
task follow_the_link {
  run while keeping.has_link
  restart on keeping.linked

  linked = keeping.linked else {
    messages.show("That link is damaged, so its duet couldn't be opened.", kind: :error)
    keeping.drop_link()
    return
  }

  if linked != @piece or @version.save is none { open(linked, keeping.identical_to(linked)) }
}

task follow_other_tabs {
  run while not keeping.has_link
  restart on keeping.latest

  if keeping.latest is some(latest) { open(latest.piece, latest.save) }
}

// Its link alone wouldn't say which duet it is, if another is identical.
pub fn open_earlier(entry: SavedPiece) {
  open(entry.piece, entry.save)
  keeping.go_to_link(entry.piece)
}

fn open(outside: Piece, save: SavedCode?) {
  if outside == @piece and save == @version.save { return }
  @history.record(@version)
  @version = Version { piece: outside, save, arrival: @version.arrival + 1 }
  end_gestures()
}

// Writes the sound on a step, or rubs it out if it's already there.
pub fn toggle_sound(step: Step, sound: Sound) {
  stroke = @current.pattern.strokes[step]
  write(step, if stroke.sound == sound { :rest } else { stroke_of(sound, stroke.is_accented) })
}

// Tapping a stroke that's already written leaves it, so a pattern can be played over and over.
pub fn tap_in(step: Step, sound: Sound) {
  write(step, stroke_of(sound, @current.pattern.is_accented(step)))
}

pub fn toggle_accent(step: Step) {
  stroke = @current.pattern.strokes[step]
  write(step, stroke_of(stroke.sound, not stroke.is_accented))
}

pub fn set_pattern(pattern: Pattern) {
  if pattern != @current.pattern { attempt(:set_pattern(pattern)) }
}

pub fn repeat_first_bar() { attempt(:repeat_first_bar) }

// The dial stops at the knocks that are pinned.
pub fn set_talkativeness(wanted: Talkativeness) {
  talkativeness = max(wanted, @pinned_knock_count)
  turn(:talkativeness, Mood { ..@current.mood, talkativeness })
}

pub fn set_syncopation(syncopation: Syncopation) {
  turn(:syncopation, Mood { ..@current.mood, syncopation })
}

pub fn ask_again() {
  if @current.second_thought() is some(next) {
    change_to(next)
  } else {
    messages.show("The tenant can't think of another answer. Try a dial, or change your pattern.")
  }
}

pub fn toggle_pin(reply: Reply) {
  var next = @current
  next.set_pinned(reply.answer.start, not reply.is_pinned)
  change_to(next)
}

pub fn set_tempo(beats_a_minute: Tempo) {
  commit(Piece { duet: @current, tempo: beats_a_minute }, :tempo)
}

pub fn go_back() {
  before = copy @version
  if @history.undo(edit @version) { settle(before) }
}

pub fn go_forward() {
  before = copy @version
  if @history.redo(edit @version) { settle(before) }
}

pub action copy_link() {
  skip if running

  if await Clipboard.write(keeping.link_to(@piece)) {
    messages.show("Copied a link to this duet.", kind: :success)
  } else {
    // This opens the link, so it has to be to the piece as it is after the wait.
    keeping.go_to_link(@piece)
    messages.show("This browser wouldn't copy the link, so it's in the address bar.")
  }
}

fn write(step: Step, stroke: Stroke) { set_pattern(@current.pattern.with_stroke(step, stroke)) }

fn turn(dial: Dial, mood: Mood) {
  if mood == @current.mood { return }
  next = @current.adapted_to(@current.pattern, mood) catch _ { panic("a dial stops at the pins") }
  change_to(next, dial: dial)
}

fn attempt(wanted: Edit) {
  make(wanted, copy @current) catch conflict { offer_to_unpin(wanted, conflict) }
}

// `duet` is the current one, perhaps with some pins let go. This fails with a Conflict, and changes
// nothing, if a pin is in the way.
fn make(wanted: Edit, duet: Duet) {
  match wanted {
    :set_pattern(pattern) => change_to(duet.adapted_to(pattern, duet.mood))
    :repeat_first_bar => {
      change_to(repeating.repeated(duet))
      for hitch in hitches.between(duet, @current) { messages.show(explain_hitch(hitch)) }
    }
  }
}

fn Edit.applied_to(self, before: Pattern) -> Pattern {
  match self {
    :set_pattern(pattern) => pattern
    :repeat_first_bar => before.with_first_bar_twice()
  }
}

table explain_hitch(hitch: Hitch) -> Str {
  :reply_dropped      => "The tenant dropped what it had borrowed from your old bar 2."
  :pin_stays          => "Pinned replies stay put, so the tenant's two bars differ."
  :no_room_for_a_copy => "The talkativeness allows too few knocks to say every reply twice."
}

// Any other change withdraws the offer, so the duet is still the same when it's accepted.
action offer_to_unpin(refused: Edit, conflict: Conflict) {
  restart if running

  @in_the_way = @current.pins_against(refused.applied_to(@current.pattern))
  pins = if @in_the_way.size == 1 { "it" } else { "{@in_the_way.size} replies" }
  if await toasts.show_with_button(explain(conflict), "Unpin {pins} and go ahead", kind: :warning) {
    var freed = copy @current
    for pin in @in_the_way { freed.set_pinned(pin.answer.start, false) }
    make(refused, freed)
  }

  @in_the_way = []
}

table explain(conflict: Conflict) -> Str {
  :accent_on_knock => "That would put an accent on a pinned knock."
  :figure_lost     => "That would take away a figure that a pinned reply borrows."
  :too_few_knocks  => "That would leave too few knocks for the pinned replies."
}

fn change_to(take duet: Duet, dial: Dial? = none) { commit(Piece { duet, tempo: @tempo }, dial) }

// A run of changes by one dial is a single step to undo.
fn commit(take next: Piece, dial: Dial?) {
  before = copy @version
  if dial is none or dial != @turning { @history.record(before) }
  @version.piece = next
  settle(before)
  @turning = dial
}

fn settle(before: Version) {
  @version.save = keeping.save(@piece, save_to_replace(before, @version))
  end_gestures()
}

// A save may replace only the same duet, or another one would be lost. An edit, or an Undo or Redo
// of one, stays with the duet that was on screen, whose newest save is in `before`. The one that
// the history remembers has been replaced since. But if Undo or Redo steps over an arrival,
// `before` is a different duet, and its save has to stay.
fn save_to_replace(before: Version, after: Version) -> SavedCode? {
  is_same_duet = before.arrival == after.arrival
  if is_same_duet { before.save } else { after.save }
}

fn end_gestures() {
  @turning = none
  @in_the_way = []
  offer_to_unpin.stop()
}
