// The dials that set the tenant's mood.
import icons { Icon }
import ../music/composer { Shortfall, shortfall }
import ../music/mood { Syncopation, Talkativeness, max_syncopation, max_talkativeness }
import ../session
import ./slider { Slider }

pub view Dials() {
  live mood = session.current.mood

  <section class="dials" aria-label="The tenant's mood">
    <Dial
      title="Talkativeness"
      low="Shy"
      high="Talkative"
      least={session.pinned_knock_count}
      most={max_talkativeness}
      setting={@mood.talkativeness}
      reading={talkativeness_reading(@mood.talkativeness)}
      on.turn={session.set_talkativeness(value)}
    />
    <Dial
      title="Syncopation"
      low="Square"
      high="Syncopated"
      most={max_syncopation}
      setting={@mood.syncopation}
      reading={syncopation_reading(@mood.syncopation)}
      on.turn={session.set_syncopation(value)}
    />
    <p class="tally">
      <b>{session.knocks.size.with_noun("knock", "knocks")}</b>
      ", {session.knocks.count(knock => knock.is_between_beats())} between the beats"
    </p>
    <p class="shortfall">
      if shortfall(session.current.pattern, @mood, session.current.replies) is some(reason) {
        "Stops short: {explain(reason)}."
      }
    </p>
    <button on.click={session.ask_again()}><Icon name={icons.dices}/>"Ask again"</button>
  </section>
}

fn talkativeness_reading(knocks: Talkativeness) -> Text {
  if knocks == 0 { return "no knocks at all" }
  if knocks == session.pinned_knock_count { return "held at {knocks} by your pins" }
  "at most {knocks.with_noun("knock", "knocks")}"
}

table explain(reason: Shortfall) -> Str {
  :nothing_to_borrow => "there's no stroke to borrow"
  :no_gap            => "there's no gap left to knock in"
  :too_square        => "it's too square for the gaps left"
  :lone_knocks       => "more lone knocks would be babble"
  :kept              => "this answer was kept as it was"
}

table syncopation_reading(syncopation: Syncopation) -> Str {
  0..=1 => "loves the beat"
  2..=4 => "leans on the beat"
  5     => "on the beat or off"
  6..=8 => "leans off the beat"
  else  => "loves the offbeat"
}

// The degrees that a needle can swing to each side.
const sweep = 72.0

// The browser's own slider lies unseen over the picture, and gives it its keys, touch and voice.
view Dial(
  title: Str,
  low: Str,
  high: Str,
  most: Int,
  setting: Int,
  reading: Str,
  least: Int = 0,
  on.turn: Int,
) {
  <div class="dial">
    <div class="face">
      <svg viewBox="-80 -78 160 94" aria-hidden="true">
        <path class="plate" d="M -76 12 V 0 A 76 75 0 0 1 76 0 V 12 Z"/>
        for notch in 0..=most {
          <path
            class="notch"
            class.reached={notch <= setting}
            class.blocked={notch < least}
            d="M 0 -67 v 11"
            transform="rotate({angle(notch, most)})"
          />
        }
        <path
          class="needle"
          d="M -3.5 0 L 0 -62 L 3.5 0 Z"
          style.rotate="{angle(setting, most)}deg"
        />
        <circle class="hub" r="8"/>
      </svg>
      <Slider
        aria-label={title}
        aria-valuetext={reading}
        min="0"
        max={most}
        setting={setting}
        on.set={on.turn(value)}
      />
    </div>
    <div class="ends" aria-hidden="true"><span>{low}</span><span>{high}</span></div>
    <div class="reading">{reading}</div>
  </div>
}

fn angle(setting: Int, most: Int) -> F64 { sweep * (2.0 * F64(setting) / F64(most) - 1.0) }
