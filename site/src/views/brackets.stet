// The middle of the score. A bracket lies under each of the player's figures and over each of the
// tenant's answers, and a ribbon runs from the one to the other.
import icons { Icon }
import ../music/labels { Credit }
import ../music/pattern { place_of, steps_per_bar }
import ../music/phrase { Phrase }
import ../music/reply { Reply }
import ../session
import ../spotlight
import ./bars { Bar }

pub view Brackets(bar: Bar) {
  <div class="brackets">
    <FigureBrackets bar={bar}/>
    <Ribbons bar={bar}/>
    <div class="signposts" aria-hidden="true">
      <Signpost from={bar} to={bar.other()} words="to bar {bar.other().number}"/>
      <Signpost from={bar.other()} to={bar} words="from bar {bar.other().number}"/>
    </div>
    <div class="lane answers">
      <span class="lane-title" aria-hidden="true">"Tenant"</span>
      for credit in session.labels.credits key credit.reply.answer.start {
        if is_in(bar, credit.reply.answer) { <AnswerBracket bar={bar} credit={credit}/> }
      }
    </div>
  </div>
}

view FigureBrackets(bar: Bar) {
  <div class="lane figures" aria-hidden="true">
    <span class="lane-title">"Figures"</span>
    for bracket in session.labels.brackets key "{bracket.place.start}-{bracket.place.end()}" {
      place = bracket.place
      if not is_in(bar, place) { continue }
      <span
        class="bracket figure color-{bracket.label.color}"
        class.lit={spotlight.is_on_figure(place)}
        class.runs-in={place.start < bar.start}
        class.runs-on={place.end() > bar.end()}
        style.grid-column="{bar.line_at(place.start)} / {bar.line_at(place.end())}"
      >
        <b>"{bracket.label.letter}"</b>
      </span>
    }
  </div>
}

view AnswerBracket(bar: Bar, credit: Credit) {
  live answer = credit.reply.answer
  live hover = spotlight.hover(credit.reply)

  <button
    class="plain bracket answer color-{credit.label.color}"
    class.lit={spotlight.is_on(credit.reply)}
    class.in-the-way={session.in_the_way.has(credit.reply)}
    class.runs-in={@answer.start < bar.start}
    class.runs-on={@answer.end() > bar.end()}
    style.grid-column="{bar.line_at(@answer.start)} / {bar.line_at(@answer.end())}"
    aria-label="Pin {credit.title()}, on {place_of(@answer.start)}"
    aria-pressed={credit.reply.is_pinned}
    on.click={session.toggle_pin(credit.reply)}
    on.pointerenter={@hover.enter()}
    on.pointerleave={@hover.leave()}
  >
    <b>"{credit.label.letter}"</b>
    <i>" {credit.reply.treatment().name}"</i>
    <span class="pin"><Icon name={icons.pin}/></span>
  </button>
}

// Each bar draws all the ribbons, a step to a unit, and its viewBox shows its own half of them.
view Ribbons(bar: Bar) {
  <svg
    class="ribbons"
    viewBox="{bar.start} 0 {steps_per_bar} 10"
    preserveAspectRatio="none"
    aria-hidden="true"
  >
    for credit in session.labels.credits key ribbon(credit.reply) {
      <path
        class="ribbon color-{credit.label.color}"
        class.lit={spotlight.is_on(credit.reply)}
        d={ribbon(credit.reply)}
      />
    }
  </svg>
}

// When one bar is above the other, a ribbon between them runs off the edge. This names the figures
// whose ribbons go one way.
view Signpost(from: Bar, to: Bar, words: Str) {
  live crossing = session.labels.credits.filter(credit => {
    start = credit.reply.borrowed_start()
    from.meets(start, start + credit.reply.answer.sounds.size) and is_in(to, credit.reply.answer)
  })

  if not @crossing.is_empty() {
    <span class="signpost">
      for label in Set.of(@crossing.map(credit => credit.label)) key label.letter {
        <b class="color-{label.color}">"{label.letter} "</b>
      }
      {words}
    </span>
  }
}

// The ribbon leaves from just the strokes that were borrowed, so it shows how a figure was
// shortened.
fn ribbon(reply: Reply) -> Text {
  from = reply.borrowed_start()
  to = reply.answer.start
  width = reply.answer.sounds.size
  "M {from} 0 C {from} 6 {to} 4 {to} 10 h {width} C {to + width} 4 {from + width} 6 {from + width} 0"
}

fn is_in(bar: Bar, phrase: Phrase) -> Bool { bar.meets(phrase.start, phrase.end()) }
