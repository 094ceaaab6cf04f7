// A card for each reply, which spells out what was borrowed and can play it beside its figure.
import icons { Icon }
import ../music/hits { Hit, knocks_in, strokes_in }
import ../music/labels { Credit }
import ../music/pattern { count_of, place_of }
import ../music/phrase { Phrase }
import ../session
import ../spotlight
import ../transport

pub view Replies() {
  <section class="replies">
    <h2>"What the tenant said"</h2>
    <p>
      if session.labels.credits.is_empty() {
        "Nothing, for now."
      } else {
        "Pin a reply that you like, and it stays put while the rest keeps adapting. The striped steps above are your accents, where the tenant never knocks."
      }
    </p>
    <ul tabindex="-1">
      for credit in session.labels.credits key credit.reply.answer.start {
        <ReplyCard credit={credit}/>
      }
    </ul>
  </section>
}

view ReplyCard(credit: Credit) {
  live reply = credit.reply
  live hover = spotlight.hover(credit.reply)

  <li
    class="reply color-{credit.label.color}"
    class.lit={spotlight.is_on(@reply)}
    on.pointerenter={@hover.enter()}
    on.pointerleave={@hover.leave()}
  >
    <h3>{credit.title()}</h3>
    <p class="meaning">{@reply.treatment().meaning}</p>
    <Spoken
      who="You"
      phrase={@reply.source}
      hits={strokes_in(@reply.source, session.current.pattern)}
    />
    <Spoken who="Tenant" phrase={@reply.answer} hits={knocks_in(@reply)}/>
    <div class="row">
      <button class="small" on.click={transport.compare(@reply)}>
        <Icon name={icons.ear}/>"Hear both"
      </button>
      <button class="small" aria-pressed={@reply.is_pinned} on.click={session.toggle_pin(@reply)}>
        <Icon name={icons.pin}/>
        "Pin"
      </button>
    </div>
  </li>
}

// Writes a phrase as it's spoken, with the count over each step.
view Spoken(who: Str, phrase: Phrase, hits: List<Hit>) {
  <div class="spoken">
    <small>"{who}, from {place_of(phrase.start)}"</small>
    <div class="syllables">
      for step in phrase.start..phrase.end() {
        <span class="syllable">
          <span class="count">{count_of(step)}</span>
          if hits.first_where(it => it.step == step) is some(hit) {
            <span class="said {hit.drummer.name}" class.accented={hit.is_accented}>
              {hit.word()}
            </span>
          } else {
            <span class="said">"·"</span>
          }
        </span>
      }
    </div>
  </div>
}
