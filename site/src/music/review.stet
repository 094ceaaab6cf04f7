// What the tenant makes of a practice's finished rounds.
import ./pattern { steps_per_beat }
import ./round { Round }
import ./stretch { Beat, Stretch, name_of }

// `lateness` is the deciding taps' average in milliseconds, or none if there weren't any.
pub data Review { rounds: Int, clean: Int, lateness: Int?, worst: Beat? }

pub fn Review.of(rounds: [Round], stretch: Stretch) -> Review {
  Review {
    rounds: rounds.size,
    clean: rounds.count(round => round.is_clean()),
    lateness: average_lateness(rounds),
    worst: worst_beat(rounds, stretch),
  }
}

// A half is rounded away from zero, so that early and late are treated alike.
fn average_lateness(rounds: [Round]) -> Int? {
  taps = rounds.flat_map(round => round.slots.filter_map(slot => slot.tap))
  if taps.is_empty() { return none }
  total = taps.sum(tap => tap.lateness)
  size = (total.abs() / taps.size + 500) / 1000
  if total < 0 { -size } else { size }
}

fn worst_beat(rounds: [Round], stretch: Stretch) -> Beat? {
  // It names a beat just if there was a fault. No beat has more, and no earlier one has as many.
  claim (result is none)
    == every beat in stretch.first..=stretch.last { faults_in(rounds, beat - stretch.first) <= 0 }

  claim if result is some(named) {
    most = faults_in(rounds, named - stretch.first)
    stretch.first <= named <= stretch.last and every beat in stretch.first..=stretch.last {
      faults = faults_in(rounds, beat - stretch.first)
      faults < most or (faults == most and named <= beat)
    }
  }

  var worst: Beat? = none, most = 0
  for beat in stretch.first..=stretch.last {
    faults = faults_in(rounds, beat - stretch.first)
    if faults > most { (worst, most) = (beat, faults) }
  }

  worst
}

// The beat counts from the start of the stretch.
fn faults_in(rounds: [Round], beat: Int) -> Int {
  rounds.sum(round => {
    round.slots[beat * steps_per_beat..(beat + 1) * steps_per_beat].sum(slot => slot.faults())
  })
}

pub fn Review.note(self) -> Text {
  clean = if @clean == 0 { "none" } else { "{@clean}" }
  timing = match @lateness {
    none => "No tap came near a stroke, so I can't say if you were early or late."
    some(0) => "On average you were dead on time."
    some(ms) => "On average you were {ms.abs()} ms {if ms < 0 { "early" } else { "late" }}."
  }

  trouble = @worst.map(beat => " The most faults were on {name_of(beat)}.") else ""
  "I heard {@rounds.with_noun("round", "rounds")}, {clean} clean. {timing}{trouble}"
}
