// How the player did: a lane of marks under the part that's being practiced, and a round's tally.
import icons { Icon }
import ../music/marks { Mark }
import ../music/pattern { Step, place_of }
import ../music/round { Verdict }
import ../practice
import ./bars { Bar }

pub fn mark_lane_id(bar: Bar) -> HtmlName { "marks-{bar.name}" }

pub view MarkLane(bar: Bar) {
  <div id={mark_lane_id(bar)} class="marks">
    <div class="lane">
      <span class="lane-title" aria-hidden="true">"Played"</span>
      for step in bar.start..bar.end() {
        <div class="marked">
          if practice.marks.get(step - practice.stretch.start()) is some(mark) {
            <StepMark step={step} mark={mark}/>
          }
        </div>
      }
    </div>
  </div>
}

view StepMark(step: Step, mark: Mark) {
  live place = if mark.is_old { "{place_of(step)}, last round" } else { place_of(step) }

  if mark.verdict is some(verdict) {
    <span class="mark" class.old={mark.is_old} role="img" aria-label="{verdict.title} on {@place}">
      <Sign verdict={verdict}/>
    </span>
  }
  if mark.extras > 0 {
    <span
      class="mark extra"
      class.old={mark.is_old}
      role="img"
      aria-label="{mark.extras} extra on {@place}"
    >
      if mark.extras == 1 { "+" } else { "+{mark.extras}" }
    </span>
  }
}

view Sign(verdict: Verdict) {
  <span class="sign {verdict.name}">
    match verdict {
      :right => <Icon name={icons.check}/>
      :early => <Icon name={icons.arrow_left}/>
      :late => <Icon name={icons.arrow_right}/>
      :wrong_sound => <Icon name={icons.equal_not}/>
      :missed => <Icon name={icons.x}/>
    }
  </span>
}

// Until a round has finished, this is just a key to the marks.
pub view Tally() {
  live round = practice.last_round

  <div class="round-tally">
    if @round is some(round) {
      <b>
        "Round {practice.round_count}" if round.is_clean() { ", clean" } ":"
      </b>
    }
    for verdict in Verdict.all {
      <Total count={@round?.count(verdict)} title={verdict.title}><Sign verdict={verdict}/></Total>
    }
    <Total count={@round?.extras()} title="extra">
      <span class="sign extra"><Icon name={icons.plus}/></span>
    </Total>
  </div>
}

view Total(count: Int?, title: Str, children: view()) {
  <span class="total" class.zero={count == 0}>
    children()
    if count is some(number) { "{number} {title}" } else { {title} }
  </span>
}
