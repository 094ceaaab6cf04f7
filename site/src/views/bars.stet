// The score is drawn a bar at a time, so that a narrow screen can put one above the other.
import ../music/pattern { Step, steps_per_bar }

pub table Bar | number: Int | start: Step {
  first       | 1           | 0
  second      | 2           | 16
}

pub fn Bar.end(self) -> Int { @start + steps_per_bar }

pub fn Bar.other(self) -> Bar {
  if self == :first { :second } else { :first }
}

// Whether the bar has any of the steps from `start` up to `end`.
pub fn Bar.meets(self, start: Int, end: Int) -> Bool { start < @end() and @start < end }

// The line of the bar's CSS grid where a step begins, or the nearer edge for one in the other bar.
pub fn Bar.line_at(self, step: Int) -> Int { step.clamp(@start, @end()) - @start + 1 }

expect Bar.first.meets(15, 17) and Bar.second.meets(15, 17)
expect not Bar.first.meets(16, 17) and not Bar.second.meets(15, 16)
expect (Bar.first.line_at(18), Bar.second.line_at(15), Bar.second.line_at(18)) == (17, 1, 3)
