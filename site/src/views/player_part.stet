// The wooden half of the score, where the player writes.
import widgets/list_keys
import ../music/pattern { Sound, Step, count_of, place_of, step_count, steps_per_beat }
import ../playback/by_hand
import ../playback/playhead
import ../session
import ./bars { Bar }

table Lane | title: Str | sound: Sound? {
  accent   | "Accent"   | none
  slap     | "Slap"     | :slap
  bass     | "Bass"     | :bass
}

// The cells share one tab stop, and the arrow keys move among them.
var cursor: (Lane, Int) = (Lane.bass, 0)

fn move_cursor(key: KeyEvent, lane: Lane, step: Step) {
  row = moved(key, :column, Int(lane), Lane.all.size)
  column = moved(key, :row, step, step_count)
  if column != step {
    Window.focus("cell-{lane.name}-{column}")
  } else if row != Int(lane) and key.key.starts_with("Arrow") {
    Window.focus("cell-{Lane.all[row].name}-{step}")
  } else {
    return
  }

  key.prevent_default()
}

fn moved(key: KeyEvent, axis: list_keys.Axis, from: Size, count: Size) -> Size {
  move = list_keys.move_for(key.key, axis) else return from
  list_keys.item_after(move, from, count, :wrap, _ => true) else from
}

pub view PlayerPart(bar: Bar) {
  <div class="player-part">
    <div class="lane counts" aria-hidden="true">
      <span class="lane-title">"You"</span>
      for step in bar.start..bar.end() {
        <span
          class="count"
          class.now={playhead.step == step}
          class.beat={step % steps_per_beat == 0}
        >
          {count_of(step)}
        </span>
      }
    </div>
    for lane in Lane.all {
      <div class="lane {lane.name}-lane">
        <span class="lane-title" aria-hidden="true">{lane.title}</span>
        for step in bar.start..bar.end() {
          <Cell lane={lane} step={step}/>
        }
      </div>
    }
    <OpenSpaces bar={bar}/>
  </div>
}

view Cell(lane: Lane, step: Step) {
  live stroke = session.current.pattern.strokes[step]
  live is_on = if lane.sound is some(sound) { @stroke.sound == sound } else { @stroke.is_accented }
  live is_idle = lane == :accent and @stroke == :rest

  fn toggle() {
    was_on = @is_on
    if lane.sound is some(sound) {
      session.toggle_sound(step, sound)
    } else if not @is_idle {
      session.toggle_accent(step)
    }

    if @is_on and not was_on { by_hand.preview(step) }
  }

  <button
    id="cell-{lane.name}-{step}"
    class="plain cell"
    class.beat={step % steps_per_beat == 0}
    aria-pressed={@is_on}
    aria-disabled={@is_idle}
    tabindex={if @cursor == (lane, step) { 0 } else { -1 }}
    on.click={toggle()}
    on.focus={@cursor = (lane, step)}
    on.keydown={move_cursor(event, lane, step)}
  >
    <span class="sr-only">"{lane.title} on {place_of(step)}"</span>
    if lane == :accent {
      if not @is_idle { <span class="accent-mark"></span> }
    } else {
      <span class="note {lane.name}" class.accented={@is_on and @stroke.is_accented}></span>
    }
  </button>
}

view OpenSpaces(bar: Bar) {
  <div class="lane spaces" aria-hidden="true">
    for space in session.open_spaces key space.start {
      if not bar.meets(space.start, space.end) { continue }
      <span
        class="open-space"
        style.grid-column="{bar.line_at(space.start)} / {bar.line_at(space.end)}"
      >
        "open"
      </span>
    }
  </div>
}
