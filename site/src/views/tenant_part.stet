// The dark half of the score, where the tenant's knocks appear.
import ../music/hits { Hit }
import ../music/pattern { Sound, Step, place_of, steps_per_beat }
import ../session
import ./bars { Bar }

pub view TenantPart(bar: Bar) {
  <div class="tenant-part">
    <KnockLane bar={bar} sound={:slap} title="High"/>
    <KnockLane bar={bar} sound={:bass} title="Low"/>
  </div>
}

view KnockLane(bar: Bar, sound: Sound, title: Str) {
  <div class="lane">
    <span class="lane-title" aria-hidden="true">{title}</span>
    for step in bar.start..bar.end() {
      <div
        class="cell"
        class.beat={step % steps_per_beat == 0}
        class.barred={session.current.pattern.is_accented(step)}
      >
        if knock_on(step, sound) is some(knock) {
          <span
            class="note knock {sound.name} color-{color_on(step)}"
            class.accented={knock.is_accented}
          >
            <span class="sr-only">"{title} knock on {place_of(step)}"</span>
          </span>
        }
      </div>
    }
  </div>
}

fn knock_on(step: Step, sound: Sound) -> Hit? {
  session.knocks.first_where(knock => knock.step == step and knock.sound == sound)
}

fn color_on(step: Step) -> Int {
  credit = session.labels.credits.first_where(it => it.reply.answer.covers(step))
    else panic("every knock is part of a reply")
  credit.label.color
}
