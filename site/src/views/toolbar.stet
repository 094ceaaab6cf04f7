import icons { Icon }
import ../music/hits { Drummer, strokes_of }
import ../music/pattern { Pattern }
import ../music/tempo { fastest, slowest }
import ../playback/mix
import ../playback/recording
import ../practice
import ../session
import ../sound/wav { wav_of }
import ../transport
import ./grooves { Grooves }
import ./help { Help }
import ./slider { Slider }

pub view Toolbar() {
  <div class="toolbar">
    <div class="group">
      <button class="primary play" on.click={transport.toggle_playing()}>
        <Icon name={if transport.is_looping { icons.square } else { icons.play }}/>
        if transport.is_looping { "Stop" } else { "Play" }
      </button>
      <RecordButton/>
      <PracticeButton/>
    </div>
    <label class="tempo">
      <Slider
        aria-label="Tempo"
        min={slowest}
        max={fastest}
        setting={session.tempo}
        on.set={session.set_tempo(value)}
      />
      <span>"{session.tempo} bpm"</span>
    </label>
    <div class="group hearing" role="group" aria-label="What you hear">
      <PartToggle drummer={:player} title="You"/>
      <PartToggle drummer={:tenant} title="Tenant"/>
      <SoundToggle title="Click" is_on={mix.has_click} on.toggle={mix.toggle_click()}/>
    </div>
    <div class="tools">
      <PatternTools/>
      <PageTools/>
    </div>
  </div>
}

view RecordButton() {
  <button
    class="record"
    aria-pressed={recording.is_on}
    data-tip="Write by playing the drum, or the F and J keys"
    on.click={transport.toggle_recording()}
  >
    <span class="lamp"></span>
    if transport.is_counting_in {
      "Ready…"
    } else if recording.is_on {
      "Tap now"
    } else {
      "Tap it in"
    }
  </button>
}

// A practice that's under way is only stopped, since closing its panel would hide the results.
view PracticeButton() {
  <button
    class="practice"
    aria-expanded={practice.is_open}
    data-tip="Loop a stretch, play along, and see how you did"
    on.click={
      if practice.is_running {
        transport.toggle_practicing()
      } else {
        practice.set_open(not practice.is_open)
      }
    }
  >
    <Icon name={icons.target}/>
    "Practice"
  </button>
}

view PatternTools() {
  <div class="group pattern-tools">
    <Grooves/>
    <button
      class="ghost"
      disabled={session.current.pattern.is_silent()}
      on.click={session.set_pattern(Pattern {})}
    >
      <Icon name={icons.eraser}/>
      "Clear"
    </button>
    <button class="ghost" disabled={not session.can_repeat} on.click={session.repeat_first_bar()}>
      <Icon name={icons.repeat}/>
      "Repeat bar 1"
    </button>
  </div>
}

view PageTools() {
  var shows_help = false

  <div class="group page-tools">
    <IconButton title="Undo" disabled={not session.can_undo} on.click={session.go_back()}>
      <Icon name={icons.undo_2}/>
    </IconButton>
    <IconButton title="Redo" disabled={not session.can_redo} on.click={session.go_forward()}>
      <Icon name={icons.redo_2}/>
    </IconButton>
    <IconButton title="Copy a link" on.click={session.copy_link()}>
      <Icon name={icons.link}/>
    </IconButton>
    <IconButton
      title="Download the loop"
      disabled={session.current.pattern.is_silent()}
      on.click={download_loop()}
    >
      <Icon name={icons.download}/>
    </IconButton>
    <IconButton title="How it works" on.click={@shows_help = true}>
      <Icon name={icons.circle_question_mark}/>
    </IconButton>
  </div>
  if @shows_help { <Help on.close={@shows_help = false}/> }
}

fn download_loop() {
  wav = wav_of(strokes_of(session.current.pattern) + session.knocks, session.tempo)
  Files.download(Files.from_bytes("box-drum-{session.tempo}bpm.wav", "audio/wav", wav))
}

view IconButton(title: Str, children: view(), ...button) {
  <button class="ghost icon" aria-label={title} data-tip={title} ...>children()</button>
}

view PartToggle(drummer: Drummer, title: Str) {
  <SoundToggle
    title={title}
    is_on={not mix.muted.has(drummer)}
    on.toggle={mix.toggle_muted(drummer)}
  />
}

view SoundToggle(title: Str, is_on: Bool, on.toggle) {
  <button class="ghost small" aria-label="Hear {title}" aria-pressed={is_on} on.click={on.toggle()}>
    <Icon name={if is_on { icons.volume_2 } else { icons.volume_x }}/>
    {title}
  </button>
}
