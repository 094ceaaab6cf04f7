// What the score shows of a practice, on each step of the stretch.
import ./drill { Drill }
import ./round { Round, Slot, Verdict }

// One that `is_old` is left over from the round before.
pub data Mark { verdict: Verdict? = none, extras: Int = 0, is_old: Bool = false }

fn mark_of(slot: Slot) -> Mark { Mark { verdict: slot.verdict(), extras: slot.extras } }

pub fn marks_of(finished: Round) -> List<Mark> { finished.slots.map(mark_of) }

// A step keeps its old mark until it's played again, or the last step's would never be seen.
pub fn marks_so_far(drill: Drill) -> List<Mark> {
  round = drill.round
  List.filled_by(round.slots.size, i => {
    slot = round.slots[i]
    if i == 0 and round.ahead is not none {
      mark_of(Slot { ..slot, tap: round.ahead })
    } else if slot.tap is not none or drill.elapsed() >= (i + 1) * round.step {
      mark_of(slot)
    } else if slot.extras == 0 and drill.finished.last() is some(last) {
      Mark { ..mark_of(last.slots[i]), is_old: true }
    } else {
      Mark { extras: slot.extras }
    }
  })
}
