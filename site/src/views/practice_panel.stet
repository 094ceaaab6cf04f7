// Where the player sets up a practice, and starts and stops it.
import icons { Icon }
import widgets/range_slider { Range }
import ../music/hits { Drummer }
import ../music/review { Review }
import ../music/stretch { Stretch, beat_count }
import ../music/tempo { fastest, slowest }
import ../practice
import ../transport
import ./slider { Gripped, Slider, grip }
import ./verdicts { Tally, mark_lane_id }

pub view PracticePanel() {
  // Starting shows the whole part with its marks, and stopping shows the note. But Play and "Hear
  // both" leave the page where it is.
  task keep_in_view {
    restart on practice.is_running, practice.part

    await next_draw()
    if transport.mode is :stopped | :practicing { Window.scroll_into_view("practice") }
    while practice.is_running {
      Window.scroll_into_view(mark_lane_id(:second))  // No row of the part is lower than this.
      await turn_of_the_screen()
      Window.scroll_into_view("practice")
    }
  }

  <section id="practice" class="panel" aria-label="Practice setup and results">
    <div class="choices">
      <div class="segmented" role="group" aria-label="Part">
        for drummer in Drummer.all {
          <button aria-pressed={practice.part == drummer} on.click={practice.choose_part(drummer)}>
            {part_title(drummer)}
          </button>
        }
      </div>
      <StretchSlider/>
      <label class="slider speed">
        <span>"Speed"</span>
        <Slider
          aria-label="Speed"
          min={slowest}
          max={fastest}
          setting={practice.speed}
          on.set={practice.choose_speed(value)}
        />
        <span class="setting">"{practice.speed} bpm"</span>
      </label>
      <label
        class="work-up"
        data-tip="Go 4 bpm faster after two clean rounds, up to the duet's tempo"
      >
        <input
          type="checkbox"
          role="switch"
          checked={practice.works_up}
          on.change={practice.set_work_up(checked)}
        />
        "Work up"
      </label>
    </div>
    <div class="progress">
      <StartButton/>
      <div class="news">
        if practice.is_running {
          <p class="stage-of-play">
            if practice.is_counting_in { "Counting in" } else { "Round {practice.round_count + 1}" }
            " at {practice.speed} bpm"
          </p>
        }
        <div role="status">
          if practice.has_strokes {
            <Tally/>
          } else {
            <p class="nothing">{nothing_to_play(practice.part)}</p>
          }
        </div>
      </div>
    </div>
    <div role="status">
      if practice.review is some(review) { <TenantsNote review={review}/> }
    </div>
  </section>
}

// Waits until the window goes from upright to sideways, or back.
fn turn_of_the_screen() {
  upright = "(orientation: portrait)"
  was_upright = Window.matches_media(upright)
  while Window.matches_media(upright) == was_upright { await Window.wait_for(["resize"]) }
}

view TenantsNote(review: Review) {
  fn drill(beats: Stretch) {
    practice.choose_stretch(beats)
    transport.start_practicing()
    Window.focus("start-practice")  // This button is about to go.
  }

  <div class="review">
    <p><span class="words">{review.note()}</span> <span class="signed">" — the tenant"</span></p>
    if review.worst is some(beat) {
      beats = Stretch.leading_to(beat)
      <button on.click={drill(beats)}>"Practice {beats.name()}"</button>
    }
  </div>
}

table part_title(drummer: Drummer) -> Str {
  :player => "My part"
  :tenant => "Tenant's part"
}

table nothing_to_play(drummer: Drummer) -> Str {
  :player => "There's nothing to play: your part has no stroke in this stretch."
  :tenant => "There's nothing to play: the tenant's part has no knock in this stretch."
}

view StretchSlider() {
  // The slider needs a var of its own, and counts the beats from 1.
  var beats = Range { low: 1, high: beat_count }

  live held = grip<Stretch>(on.set: practice.choose_stretch(value))

  task follow_the_stretch {
    restart on practice.stretch

    show_the_stretch()
  }

  fn show_the_stretch() {
    @beats = Range { low: practice.stretch.first + 1, high: practice.stretch.last + 1 }
  }

  <div class="slider stretch">
    <span>"Stretch"</span>
    <Gripped held={@held}>
      <range_slider.Slider
        aria-label="Stretch"
        low_label="First beat"
        high_label="Last beat"
        min={1}
        max={beat_count}
        value={edit @beats}
        on.input={
          @held.offer(Stretch { first: @beats.low - 1, last: @beats.high - 1 })
          show_the_stretch()
        }
      />
    </Gripped>
    <output class="setting">{practice.stretch.name()}</output>
  </div>
}

view StartButton() {
  <button
    id="start-practice"
    class="start"
    aria-label={if practice.is_running { "Stop practice" } else { "Start practice" }}
    aria-disabled={not practice.has_strokes}
    on.click={transport.toggle_practicing()}
  >
    <Icon name={if practice.is_running { icons.square } else { icons.play }}/>
    if practice.is_running { "Stop" } else { "Start" }
  </button>
}
