// One time through the stretch that's being practiced, and how each tap in it is judged. Times are
// in microseconds from when its first step is heard, so in a count-in they're negative.
import ./pattern { Sound }

pub const leeway = 50_000

pub table Verdict | title: Str {
  right           | "right"
  early           | "early"
  late            | "late"
  wrong_sound     | "wrong sound"
  missed          | "missed"
}

// A tap that decided a stroke. Its lateness is negative if it came ahead of the stroke.
pub data Tap { sound: Sound, lateness: Int }

// One step: what there is to play, the tap that decided it, and the extras that fell in it.
pub data Slot { sound: Sound, tap: Tap? = none, extras: Int = 0 }

// A rest has no verdict. A stroke with no tap is missed once its step is over.
pub fn Slot.verdict(self) -> Verdict? {
  claim (result is none) == (@sound == :rest)
  claim (result == :missed) == (@sound != :rest and @tap is none)
  claim if @sound != :rest and @tap is some(tap) {
    (result == :wrong_sound) == (tap.sound != @sound)
      and (result == :right) == (tap.sound == @sound and -50_000 <= tap.lateness <= 50_000)
      and (result == :early) == (tap.sound == @sound and tap.lateness < -50_000)
  }

  if @sound == :rest { return none }
  tap = @tap else return :missed
  if tap.sound != @sound { return :wrong_sound }
  if tap.lateness < -leeway { :early } else if tap.lateness > leeway { :late } else { :right }
}

pub fn Slot.faults(self) -> Int {
  @extras + if @verdict() is none | some(:right) { 0 } else { 1 }
}

// `ahead` is a tap that has come early for the next round's first step.
pub type Round {
  pub readonly step: Int,
  pub readonly slots: List<Slot>,
  pub readonly ahead: Tap? = none,
}
  claim @step > 0 and @slots.size > 0
  // Only a stroke is ever decided, so every tap that's kept shows in the tally.
  claim every slot in @slots {
    slot.extras >= 0 and (slot.tap is none or slot.sound != :rest)
  }
  claim @ahead is none or @slots[0].sound != :rest

// `sounds` has one for each step, and `step` is how long each lasts.
pub fn Round.new(sounds: [Sound], step: Int) -> Round {
  require step > 0 and sounds.size > 0
  claim result.slots == sounds.map(sound => Slot { sound }) and result.ahead is none

  Round { step, slots: sounds.map(sound => Slot { sound }) }
}

pub fn Round.length(self) -> Int { @slots.size * @step }

pub fn Round.sounds(self) -> List<Sound> { @slots.map(slot => slot.sound) }

// The round that comes straight after this one.
pub fn Round.following(self) -> Round {
  claim result.sounds() == @sounds() and result.step == @step
  claim result.slots[0].tap == @ahead and result.ahead is none
  claim result.taps() == if @ahead is none { 0 } else { 1 }

  var next = Round(@sounds(), @step)
  next.slots[0].tap = @ahead
  next
}

pub fn Round.count(self, verdict: Verdict) -> Int {
  @slots.count(slot => slot.verdict() == verdict)
}

pub fn Round.extras(self) -> Int { @slots.sum(slot => slot.extras) }

pub fn Round.is_clean(self) -> Bool {
  claim result == every slot in @slots {
    slot.extras == 0 and (slot.sound == :rest or slot.verdict() == :right)
  }

  @slots.all(slot => slot.faults() == 0)
}

// The taps that belong to this round.
pub spec fn Round.taps(self) -> Int {
  @slots.sum(slot => slot.extras + if slot.tap is none { 0 } else { 1 })
}

pub spec fn Round.taps_held(self) -> Int {
  @taps() + if @ahead is none { 0 } else { 1 }
}

// The tally gives each stroke exactly one verdict, and counts each of the round's taps once.
pub proof fn tally_adds_up(round: Round) {
  spec decided =
    round.count(:right) + round.count(:early) + round.count(:late) + round.count(:wrong_sound)
  claim decided + round.count(:missed) == round.slots.count(slot => slot.sound != :rest)
  claim decided + round.extras() == round.taps()
}

// Whether a stroke is played this many steps after the round begins. A count-in has none.
fn Round.has_stroke(self, position: Int) -> Bool {
  claim if position < 0 { not result }
  claim if 0 <= position < @slots.size { result == (@slots[position].sound != :rest) }
  claim if position == @slots.size { result == (@slots[0].sound != :rest) }

  position >= 0 and @slots[position % @slots.size].sound != :rest
}

// The position of the stroke that a tap is aimed at.
fn Round.aim(self, time: Int) -> Int? {
  claim if result is some(aimed) { @has_stroke(aimed) and (time - aimed * @step).abs() < @step }

  // No stroke within a step is nearer, or as near and later.
  claim every other: Int {
    distance = (time - other * @step).abs()
    if distance < @step and @has_stroke(other) {
      result is some(aimed)
        and (time - aimed * @step).abs() <= distance
        and (aimed >= other or (time - aimed * @step).abs() < distance)
    }
  }

  (before, past) = (time.floor_div(@step), time.floor_mod(@step))
  if past > 0 and @has_stroke(before + 1) and (2 * past >= @step or not @has_stroke(before)) {
    return before + 1
  }

  if @has_stroke(before) { before } else { none }
}

spec fn Round.open_aim(self, time: Int) -> Int? {
  position = try @aim(time)
  is_open = if position < @slots.size { @slots[position].tap is none } else { @ahead is none }
  if is_open { position } else { none }
}

pub fn Round.judge(edit self, time: Int, sound: Sound) {
  require time < @length()
  claim @sounds() == old @sounds() and @step == old @step

  // The first tap that's aimed at a stroke decides it, and any other is extra where it falls.
  claim if old @open_aim(time) is some(position) {
    tap = Tap { sound, lateness: time - position * @step }
    if position < @slots.size { @slots[position].tap == tap } else { @ahead == tap }
  } else if time >= 0 {
    @slots[time / @step].extras == (old @slots)[time / @step].extras + 1
  }

  // A verdict is never changed.
  claim every i, slot in old @slots { slot.tap is none or @slots[i].tap == slot.tap }
  claim old @ahead is none or @ahead == old @ahead

  // The tap is counted once, in this round or the next. A count-in has no extras.
  spec held = old @taps_held()
  claim if time >= 0 { @taps_held() == held + 1 }
  claim if time < 0 {
    held <= @taps_held() <= held + 1 and @extras() == old @extras()
  }

  if @aim(time) is some(position) {
    edit deciding = if position < @slots.size { @slots[position].tap } else { @ahead }
    if deciding is none {
      deciding = Tap { sound, lateness: time - position * @step }
      return
    }
  }

  if time >= 0 { @slots[time / @step].extras += 1 }
}
