// A practice that's under way: its count-ins, its rounds and its speed. Times are on whichever
// clock the steps are heard by. As with a Pulse, callers deal in Durations and the sums are in
// microseconds.
import ./pattern { Sound, steps_per_bar }
import ./pulse { Pulse }
import ./round { Round, leeway }
import ./tempo { Tempo, step_length }

const speed_gain = 4

// `origin` is when the latest count-in ends, and `now` is the latest time that it's been told of.
pub type Drill {
  pub readonly speed: Tempo,
  pub readonly origin: Duration,
  pub readonly round: Round,
  round_start: Int,
  now: Int,
  pub readonly finished: List<Round> = [],
}
  claim @now < @round_start + @round.length()
  // Every round is of the same strokes.
  claim every done in @finished { done.sounds() == @round.sounds() }

// `sounds` has one for each step of the stretch. The count-in begins at `start`.
pub fn Drill.new(sounds: [Sound], speed: Tempo, start: Duration) -> Drill {
  require sounds.size > 0

  counting_in(sounds, speed, start.micros())
}

fn counting_in(sounds: [Sound], speed: Tempo, start: Int) -> Drill {
  require sounds.size > 0

  round = Round(sounds, step_length(speed).micros())
  round_start = start + steps_per_bar * round.step
  Drill { speed, origin: round_start * 1us, round, round_start, now: start }
}

// The beat, from the first step of the latest count-in.
pub fn Drill.pulse(self) -> Pulse {
  Pulse(-steps_per_bar, @origin - step_length(@speed) * steps_per_bar, @speed)
}

fn Drill.round_end(self) -> Int { @round_start + @round.length() }

// How far into the round it is, which is negative in a count-in.
pub fn Drill.elapsed(self) -> Int { @now - @round_start }

// The next time that waiting can matter: when it's too late for this step to be right, or it ends.
pub fn Drill.next_deadline(self) -> Duration {
  past = @elapsed().floor_mod(@round.step)
  (@now - past + if past <= leeway { leeway + 1 } else { @round.step }) * 1us
}

spec fn Drill.taps_held(self) -> Int { @finished.sum(done => done.taps()) + @round.taps_held() }

// Judges a tap that comes at `now`.
pub fn Drill.tap(edit self, sound: Sound) {
  claim @finished == old @finished and @speed == old @speed
  claim if @elapsed() >= 0 { @taps_held() == old @taps_held() + 1 }

  @round.judge(@elapsed(), sound)
}

// Finishes each round that's over by this time. `goal` is the tempo to work up to, if there is one.
pub fn Drill.advance(edit self, time: Duration, goal: Tempo?) {
  // A finished round is never changed, and the speed never falls or passes the goal.
  claim @finished.size >= old @finished.size and @finished[..old @finished.size] == old @finished
  claim @speed == old @speed or (goal is some(tempo) and old @speed < @speed <= tempo)

  // No tap is lost or counted twice, though a count-in drops one that was early for the next round.
  claim @taps_held() == old @taps_held()
    or (@speed > old @speed and @taps_held() == old @taps_held() - 1)

  while time.micros() >= @round_end() {
    invariant @speed >= old @speed
    invariant @taps_held() == old @taps_held()
      or (@speed > old @speed and @taps_held() == old @taps_held() - 1 and @round.ahead is none)

    @finish_round(goal)
  }

  @now = max(@now, time.micros())
}

fn Drill.finish_round(edit self, goal: Tempo?) {
  claim @finished == old @finished + [old @round]
  spec has_earned = old @round.is_clean()
    and old @finished.last() is some(before)
    and before.is_clean()
    and before.step == old @round.step
  claim @speed
    == if has_earned and goal is some(tempo) and old @speed < tempo {
      min(old @speed + 4, tempo)
    } else {
      old @speed
    }

  // Without a new speed there's no gap.
  claim if @speed == old @speed { @round_start == old @round_end() }

  (end, speed) = (@round_end(), if @round.is_clean() { @speed_if_clean(goal) } else { @speed })
  @finished.push(@round)
  if speed == @speed {
    @round = @round.following()
    @round_start = end
  } else {
    self = Drill { ..counting_in(@round.sounds(), speed, end), finished: @finished }
  }
}

fn Drill.speed_if_clean(self, goal: Tempo?) -> Tempo {
  tempo = goal else return @speed
  if @speed < tempo and @follows_a_clean_round() { min(@speed + speed_gain, tempo) } else { @speed }
}

// Whether the round before this one was clean, and at this speed.
fn Drill.follows_a_clean_round(self) -> Bool {
  @finished.last() is some(last) and last.step == @round.step and last.is_clean()
}

// Whether a faster count-in may yet begin at this time, in place of the next round.
pub fn Drill.may_count_in_at(self, time: Duration, goal: Tempo?) -> Bool {
  @round_end() == time.micros() and @is_on_course(goal)
}

// Whether a count-in will follow this round, if the rest of it is played right.
fn Drill.is_on_course(self, goal: Tempo?) -> Bool {
  @speed_if_clean(goal) > @speed and every i, slot in @round.slots {
    is_awaited = slot.tap is none and @elapsed() <= i * @round.step + leeway
    slot.faults() == 0 or (is_awaited and slot.extras == 0)
  }
}
